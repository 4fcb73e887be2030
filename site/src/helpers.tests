// Ways to read a bench back. `lesson` is the id of the section that it's in.
import test_tabs { BrowserTab, css }

pub fn part(lesson: Str, selector: Str) -> Text { css("#{lesson} {selector}") }

pub fn button(lesson: Str, label: Str) -> Text { css("#{lesson} button", text: label) }

pub fn slider(lesson: Str, label: Str) -> Text { part(lesson, "input[aria-label='{label}']") }

pub fn text_of(tab: BrowserTab, lesson: Str, selector: Str) -> Text {
  tab.texts(part(lesson, selector)).join(" | ")
}
