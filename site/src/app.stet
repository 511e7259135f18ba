import ./views/bubble { Bubble }
import ./views/ending { Ending }
import ./views/panel { Controls, Heading, Status }

view Page() {
  <div class="page">
    <header>
      <h1>"Draining Bubble Colors"</h1>
    </header>
    <main>
      <Heading/>
      <div class="stage">
        <Bubble/>
        <Ending/>
      </div>
      <Status/>
      <Controls/>
    </main>
  </div>
}
