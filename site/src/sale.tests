// These play the sale on the page.
import test_tabs { BrowserTab, css }
import ./player {
  continue_from, day_line, drive_to, grab_at_the_front, open_muted, printed, spin_to_meltdown,
  steer_until,
}
import ./rules/headings { facing_north, facing_south, facing_west }
import ./rules/vector { Vector }
import ./rules/week { seed_that_puts, week_on }

with test_tabs

// In this week's store, Thursday's cupcake is at the front, where Monday's soda was.
const cupcake_seed = 2

fn grab_and_melt_down(tab: BrowserTab, label: Str) {
  grab_at_the_front(tab, 780.0, label)
  spin_to_meltdown(tab)
}

fn saving(tab: BrowserTab) -> List<Text> { tab.texts(css(".sums + .saving")) }

test "on Thursday the treat money and a meltdown's receipt go by the sale price" {
  set_time_limit(120s)
  tab = open_muted(frames_per_second: 20)
  continue_from(tab, week_on(:thursday, cupcake_seed))
  expect day_line(tab) == ["Thursday", "Before lunch", "Treats 40% off", "$10.00 left"]
  expect tab.texts(css(".clock, .speech")) == ["0:00", "Steer to start"]
  grab_at_the_front(tab, 780.0, "Cupcake")
  expect day_line(tab).last() == "$8.22 left"

  spin_to_meltdown(tab)
  expect tab.is_visible("Meltdown!") and printed(tab, "Secretly grabbed") == ["Cupcake $1.65"]
  expect printed(tab, "Sums") == ["Subtotal $1.65", "Treat tax 8% $0.13", "Total $1.78"]
  expect saving(tab) == ["You saved $1.10"] and tab.texts(css(".total")) == ["Total $1.78"]

  tab.reload()
  tab.click("Continue")
  spin_to_meltdown(tab)
  expect saving(tab) == []
  tab.click("See the statement")
  expect tab.texts(css(".statement tbody tr:nth-child(4) td"))[3..] == ["$1.78", "$1.78"]
  expect tab.texts(css(".total")) == ["Treat money: $8.22 left"]
}

test "Wednesday has no sale" {
  set_time_limit(120s)
  tab = open_muted(frames_per_second: 20)
  continue_from(tab, week_on(:wednesday, seed_that_puts(:cupcake, :wednesday, 780, 834)))
  grab_and_melt_down(tab, "Cupcake")
  expect day_line(tab) == ["Wednesday", "Before lunch", "$7.03 left"]
  expect printed(tab, "Secretly grabbed") == ["Cupcake $2.75"] and saving(tab) == []
  expect printed(tab, "Sums") == ["Subtotal $2.75", "Treat tax 8% $0.22", "Total $2.97"]
}

test "a single trip after an abandoned Friday has no sale, and Friday still has" {
  set_time_limit(120s)
  tab = open_muted(frames_per_second: 20)
  continue_from(tab, week_on(:friday, seed_that_puts(:duck, :friday, 780, 834)))
  tab.click("Pause")
  tab.click("Abandon the cart")
  tab.click("Skipped his nap")
  tab.click("Start shopping")
  drive_to(tab, 130.0, 160.0, facing_west)
  drive_to(tab, 1354.0, 160.0, facing_north)
  steer_until(tab, Vector { x: 1354.0, y: 165.0 }, facing_south, () => {
    tab.count(css(".basket [data-item='Rubber duck']")) == 1
  })

  spin_to_meltdown(tab)
  expect day_line(tab) == [] and saving(tab) == []
  expect printed(tab, "Secretly grabbed") == ["Rubber duck $3.25"]
  expect printed(tab, "Sums")[1] == "Treat tax 8% $0.26"

  tab.click("New trip")
  tab.click("Continue")
  grab_and_melt_down(tab, "'Rubber duck'")
  expect day_line(tab) == ["Friday", "Skipped his nap", "Treats 40% off", "$7.89 left"]
  expect printed(tab, "Secretly grabbed") == ["Rubber duck $1.95"]
  expect saving(tab) == ["You saved $1.30"]
}
