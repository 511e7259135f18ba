import ./views/bubble { Bubble }
import ./views/cycle { Cycle }
import ./views/ending { Ending }
import ./views/panel { Advice, Controls, Forecast, Heading }

view Page() {
  <div class="page">
    <header>
      <h1>"Draining Bubble Colors"</h1>
    </header>
    <main>
      <Heading/>
      <Advice/>
      <div class="stage">
        <Bubble/>
        <Ending/>
      </div>
      <Cycle/>
      <Forecast/>
      <Controls/>
    </main>
  </div>
}
