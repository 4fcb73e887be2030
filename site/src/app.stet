import ./essay/closing { Closing }
import ./essay/flash { FlashLesson }
import ./essay/mystery { MysteryLesson }
import ./essay/slit { SlitLesson }
import ./essay/springs { SpringsLesson }
import ./essay/tester { TesterLesson }
import ./essay/wheel { WheelLesson }

view Page() {
  <main>
    <header class="masthead">
      <h1>"The Traveling Slit"</h1>
      <p>
        "A few milliseconds inside an old camera, where two racing curtains cause dark edges, "
        "half-lit flash pictures and leaning wheels. Drag through time to watch."
      </p>
      <nav aria-label="Chapters">
        <a href="#springs">"Dark edges"</a>
        <a href="#flash">"Half a cat"</a>
        <a href="#wheel">"The leaning wheel"</a>
        <a href="#mystery">"Your turn"</a>
        <a href="#tester">"On the tester"</a>
      </nav>
    </header>
    <SlitLesson/>
    <SpringsLesson/>
    <FlashLesson/>
    <WheelLesson/>
    <MysteryLesson/>
    <TesterLesson/>
    <Closing/>
  </main>
}
