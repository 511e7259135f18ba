import ./views/bubble { Bubble }

view Page() {
  <main class="dark">
    <Bubble/>
  </main>
}
