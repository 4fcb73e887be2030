import test_tabs { BrowserTab, TestColor, wait }
import ../helpers/benches { part, set_springs, text_of }
import ../helpers/pictures { open_painted }

with test_tabs

// What a reader sees of one frame.
data Seen { caption: Text, colors: List<TestColor> }

// Each frame's caption, and six colors down the middle of its picture.
fn frames(tab: BrowserTab, lesson: Str) -> List<Seen> {
  List.filled_by(6, index => {
    frame = ".sheet button:nth-child({index + 1})"
    canvas = part(lesson, "{frame} canvas")
    box = tab.bounding_box(canvas)
    Seen {
      caption: text_of(tab, lesson, frame),
      colors: [0.02, 0.25, 0.4, 0.6, 0.8, 0.98].map(
        down => tab.color_at(canvas, box.width / 2.0, box.height * down)
      ),
    }
  })
}

test "a frame's picture and its caption are always of the same shot" {
  set_time_limit(120s)
  lesson = each("springs", "flash", "wheel")
  tab = open_painted()
  set_springs(tab, lesson, 130, 100)
  wait(1s)
  tight = frames(tab, lesson)
  set_springs(tab, lesson, 60, 100)
  wait(1s)
  tired = frames(tab, lesson)
  expect tight[3].caption != tired[3].caption and tight[3].colors != tired[3].colors

  set_springs(tab, lesson, 130, 100)
  for _ in 0..5 {
    for index, seen in frames(tab, lesson) { expect seen == tired[index] or seen == tight[index] }
    wait(50ms)
  }

  expect frames(tab, lesson) == tight
}
