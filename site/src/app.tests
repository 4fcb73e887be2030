import test_tabs { css, open_tab }

with test_tabs

test "each chapter's link brings its heading into view" {
  tab = open_tab("/")
  for title in ["Dark edges", "Half a cat", "The leaning wheel", "Your turn", "On the tester"] {
    tab.click(css("nav a", text: title))
    expect 0.0 <= tab.bounding_box(css("h2", text: title)).y < 200.0
  }
}

test "the page fits narrow screens, with every bench open" {
  tab = open_tab("/")
  tab.click("The first curtain")
  for width in [320, 390, 768, 1024] {
    tab.resize(width, 800)
    expect not tab.overflows_horizontally(css("html"))
    expect not tab.overflows_horizontally(css(".bench"))
    expect not tab.overflows_horizontally(css(".sheet button"))
  }
}

test "nothing breaks under random use" {
  set_time_limit(240s)
  tab = open_tab("/")
  tab.set_frame_rate(4)
  tab.run_random_steps(60)
}

test "on a phone, the curtains and the time slider are on the screen together" {
  tab = open_tab("/")
  tab.resize(390, 660)
  slider = tab.bounding_box(css("#slit .time"))
  expect slider.y + slider.height - tab.bounding_box(css("#slit .gate")).y < 660.0
}
