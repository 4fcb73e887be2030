// What to take away, and what the model leaves out.

pub view Closing() {
  <section id="closing" class="prose">
    <h2>"Before you bring it in"</h2>
    <p>
      "Shoot a plain blue sky at every speed on the dial, and bring me the prints along with the "
      "camera. By now you can probably write the ticket yourself."
    </p>
    <dl class="ticket">
      <dt>"One edge is dark, at fast speeds only"</dt>
      <dd>
        "The "<b class="first">"first curtain"</b>" is slow, or the second is wound too tight."
      </dd>
      <dt>"One edge is pale, at fast speeds only"</dt>
      <dd>
        "The "<b class="second">"second curtain"</b>" is slow, or the first is wound too tight."
      </dd>
      <dt>"A hard black bar across a flash picture"</dt>
      <dd>"Probably nothing’s broken. Choose a slower speed."</dd>
      <dt>"Things that move come out leaning"</dt>
      <dd>"Nothing’s broken. Frame it."</dd>
    </dl>
    <p class="small-print">
      "This shutter is a simplified one. Each spring pulls steadily, nothing sticks or bounces, and "
      "the flash takes no time at all. A lens throws its picture upside down, so the camera is "
      "drawn the other way up, with its curtains climbing. In many cameras they run sideways, and "
      "then it’s the left or right edge that suffers."
    </p>
  </section>
}
