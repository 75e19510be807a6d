// Draws a harvest beside its replay, as one SVG with a panel for the crop and one for each day.
import markup
import ./field { Trouble, worst_level }
import ./flight { Height }
import ./grid { Grid, Square }
import ./harvest { full_crop_per_square, Harvest }
import ./replay { Frame }
import ./season { Setup }

const panels_per_row = 5
const panel_width = 240
const margin = 16
const header_height = 84
const caption_height = 38

data Color { red: Int, green: Int, blue: Int }

const crop_green = Color { red: 126, green: 190, blue: 96 }
const dry_amber = Color { red: 245, green: 166, blue: 35 }
const weed_purple = Color { red: 160, green: 50, blue: 190 }
const bare_soil = Color { red: 92, green: 54, blue: 30 }
const shade = Color { red: 20, green: 30, blue: 36 }

fn Color.toward(self, other: Color, percent: Int) -> Color {
  Color {
    red: @red + (other.red - @red) * percent / 100,
    green: @green + (other.green - @green) * percent / 100,
    blue: @blue + (other.blue - @blue) * percent / 100,
  }
}

// Even the least amount goes a good part of the way, so that it stands out.
fn Color.stained(self, stain: Color, amount: Int, most: Int) -> Color {
  if amount == 0 { self } else { @toward(stain, 45 + 55 * amount / most) }
}

fn Color.hex(self) -> Text { "#{@red.hex(2)}{@green.hex(2)}{@blue.hex(2)}" }

table track_color(height: Height) -> Str {
  :low    => "#ff4040"
  :medium => "#ffee58"
  :high   => "#8fe3ff"
}

pub fn draw(
  title: Str,
  setup: Setup,
  harvest: Harvest,
  crop_rows: [List<Int>],
  frames: [Frame],
) -> Text {
  var panels: List<Html> = [crop_panel(setup.grid, crop_rows, harvest)]
  for frame in frames { panels.push(day_panel(frame, setup.launch)) }

  column_width = panel_width + margin
  row_height = caption_height + map_height(setup.grid) + margin
  var placed = List<Html>()
  for i, panel in panels {
    (x, y) =
      (margin + i % panels_per_row * column_width, header_height + i / panels_per_row * row_height)
    placed.push("<g transform='translate({x} {y})'>{panel}</g>")
  }

  width = margin + panels_per_row * column_width
  height = header_height + panels.size.ceil_div(panels_per_row) * row_height
  page: Html = """
    <svg xmlns="http://www.w3.org/2000/svg" viewBox="0 0 {width} {height}" font-family="sans-serif" font-size="12" fill="#eee">
    <rect width="{width}" height="{height}" fill="{shade.hex()}"/>
    <text x="{margin}" y="34" font-size="22">{fit_for_xml(title)}: {harvest.score.with_commas()} points, against {harvest.untended_crop.with_commas()} for doing nothing</text>
    <text x="{margin}" y="62" font-size="14"><tspan fill="{dry_amber.hex()}">■ dry</tspan> · <tspan fill="{weed_purple.hex()}">■ weeds</tspan> · a split square has both: dry above, weeds below · shaded ground was out of view · ○ treated · × wasted · flown <tspan fill="{track_color(:low)}">low</tspan>, <tspan fill="{track_color(:medium)}">medium</tspan> or <tspan fill="{track_color(:high)}">high</tspan></text>
    {placed}
    </svg>
    """
  page.text()
}

// A member's name may have these two characters, which XML forbids even when they're escaped.
fn fit_for_xml(name: Str) -> Text {
  name.replace("\u{fffe}", "\u{fffd}").replace("\u{ffff}", "\u{fffd}")
}

fn crop_panel(grid: Grid, crop_rows: [List<Int>], harvest: Harvest) -> Html {
  ground = paint(grid, square => {
    crop_green.stained(
      bare_soil,
      full_crop_per_square - crop_rows[square.y][square.x],
      full_crop_per_square,
    )
  })

  lost = harvest.full_crop - harvest.crop
  panel("Harvest", "{lost.with_commas()} points of crop lost, in brown", grid, ground)
}

fn day_panel(frame: Frame, launch: Square) -> Html {
  grid = frame.field.grid
  var shapes = paint_ground(frame)
  if not frame.path.is_empty() {
    for leg in flight.round_trip(launch, frame.path) {
      line = "M{leg.from.x}.5 {leg.from.y}.5L{leg.to.x}.5 {leg.to.y}.5"
      shapes.push(
        "<path d='{line}' stroke='{track_color(leg.height)}' stroke-width='.25' stroke-linecap='round'/>"
      )
    }
  }

  for mark in frame.marks {
    (x, y) = (mark.x, mark.y)
    is_wasted = frame.outcome(mark.square(), mark.trouble) is :wasted
    outline = if is_wasted {
      "M{x}.2 {y}.2l.6 .6m0 -.6l-.6 .6"
    } else {
      "M{x}.5 {y}.15a.35 .35 0 1 0 .01 0z"
    }

    shapes.push("<path d='{outline}' fill='none' stroke='#fff' stroke-width='.16'/>")
  }

  tally = frame.tally()
  missed = "Left: {tally.unseen} unseen, {tally.too_faint} faint, {tally.spotted} spotted"
  panel("Day {frame.day}: {tally.treated} treated, {tally.wasted} wasted", missed, grid, shapes)
}

// A square with both kinds of trouble is painted as weeds, and then its top half as dry ground.
fn paint_ground(frame: Frame) -> List<Html> {
  whole = paint(frame.field.grid, square => {
    ground_color(frame, square, if has(frame, square, :weeds) { :weeds } else { :dry })
  })

  top_halves = paint(frame.field.grid, height: 0.5, square => {
    has_both = has(frame, square, :dry) and has(frame, square, :weeds)
    if has_both { ground_color(frame, square, :dry) } else { none }
  })

  whole + top_halves
}

fn has(frame: Frame, square: Square, trouble: Trouble) -> Bool {
  frame.field.level(square, trouble) > 0
}

// Trouble stays bright on shaded ground, since that's what the trainee missed.
fn ground_color(frame: Frame, square: Square, trouble: Trouble) -> Color {
  was_seen = frame.chart.level(square, trouble) is not none
  ground = if was_seen { crop_green } else { crop_green.toward(shade, 45) }
  stain = if trouble is :dry { dry_amber } else { weed_purple }
  ground.stained(stain, frame.field.level(square, trouble), worst_level)
}

// Returns one rectangle for each run of a color along a row, reaching `height` down from its top.
fn paint(grid: Grid, height: F64 = 1.0, color_at: fn(Square) -> Color?) -> List<Html> {
  var shapes = List<Html>()
  for y, row in grid.rows(color_at) {
    var x = 0
    for run in row.chunks_by(color => color) {
      if run[0] is some(color) {
        shapes.push(
          "<path d='M{x} {y}h{run.size}v{height}H{x}' fill='{color.hex()}' shape-rendering='crispEdges'/>"
        )
      }

      x += run.size
    }
  }

  shapes
}

// A field that's taller than it's wide is shrunk to fit a square panel.
fn map_height(grid: Grid) -> Int { panel_width * grid.height / max(grid.width, grid.height) }

// `shapes` are measured in squares.
fn panel(heading: Str, caption: Str, grid: Grid, shapes: List<Html>) -> Html {
  """
    <text y="14" font-size="14" font-weight="bold">{heading}</text><text y="30">{caption}</text>
    <svg y="{caption_height}" width="{panel_width}" height="{map_height(grid)}" viewBox="0 0 {grid.width} {grid.height}" preserveAspectRatio="xMinYMin">{shapes}</svg>
    """
}
