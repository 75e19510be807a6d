// The order of the class, in the standings and in its debrief.
import server/scenarios
import ../main { with_server }
import ./steps { create_farm, end_days, enroll, names_in, sign_up, spray }

with scenarios

// Enrolls some names, in order, for a season in which only `winner` treats anything. The standings
// and the class's debrief both have to list them as `listed`.
fn expect_order(enrolled: Str, listed: Str, winner: Str = "") {
  with_server(() => {
    ida = sign_up("ida")
    farm = create_farm(ida)
    for name in enrolled.words() {
      trainee = sign_up(name)
      _ = enroll(ida, farm, name)
      if name == winner { expect spray(trainee, farm, 1, [(10, 1)]).status() == 200 }
    }

    end_days(ida, farm, [1, 2, 3])
    for page in ["standings", "debrief"] {
      expect names_in(ida.get("{farm}/{page}")).join(" ") == listed
    }
  })
}

test "the standings go by score, and equal scores are listed by name" {
  // Neither the order of signing up nor its reverse is the order of the names.
  expect_order("ann dee bo zed cy", listed: "zed ann bo cy dee", winner: "zed")
}

test "equal scores go by the letters of a name, with or without capitals and accents" {
  expect_order("ann Zed Émile cy Bo", listed: "ann Bo cy Émile Zed")
}

test "on equal scores, a letter with a stroke comes just after its plain one" {
  (enrolled, listed) = each(
    ("Zoe Łukasz Lars Mia Đặng Dan Øystein Émile", "Dan Đặng Émile Lars Łukasz Mia Øystein Zoe"),
    ("Stig Søren Sophie łucja Lyn Ivo Ħanna Hugo", "Hugo Ħanna Ivo Lyn łucja Sophie Søren Stig"),
    ("Uma Łukasz Ŧom Lukasz Tyra Øystein O’Brien", "Lukasz Łukasz O’Brien Øystein Tyra Ŧom Uma"),
    ("Þóra Ægir Zoe Ðór Øystein Adam", "Adam Øystein Zoe Ægir Ðór Þóra"),
  )

  expect_order(enrolled, listed)
}
