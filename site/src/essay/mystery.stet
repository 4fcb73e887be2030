// The part of the essay where the reader does the diagnosing.
import ../game/quiz { Quiz }

pub view MysteryLesson() {
  <section id="mystery">
    <div class="prose">
      <h2>"Your turn"</h2>
      <p>
        "Four cameras came in this morning, and each has exactly one bad spring. I’ve shot a test "
        "frame with each of them. They work just like the shutters above, so you already know "
        "everything that you need."
      </p>
    </div>
    <Quiz/>
  </section>
}
