# Scout the Field

A season-long game for crop drone trainees, as an HTTP service. SPEC.md has the brief.
