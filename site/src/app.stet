import ./essay/flash { FlashLesson }
import ./essay/mystery { MysteryLesson }
import ./essay/slit { SlitLesson }
import ./essay/springs { SpringsLesson }
import ./essay/wheel { WheelLesson }

view Page() {
  <main>
    <header class="masthead">
      <h1>"The Traveling Slit"</h1>
      <p>
        "A few milliseconds inside an old camera, where two racing curtains cause dark edges, "
        "half-lit flash pictures and leaning wheels. Drag through time to watch."
      </p>
    </header>
    <SlitLesson/>
    <SpringsLesson/>
    <FlashLesson/>
    <WheelLesson/>
    <MysteryLesson/>
  </main>
}
