// The part of the shelf that opens free bubbles.
import ../rules/codes { Code, tidied }
import ./shelf

pub view FreePlay() {
  <section class="free-play" aria-label="Free play">
    <h3>"Free play"</h3>
    <CodeForm/>
  </section>
}

view CodeForm() {
  var typed = ""
  var is_refused = false

  fn submit() {
    if Code.parse(tidied(@typed)) is some(code) {
      shelf.choose(:free(code))
    } else {
      @is_refused = true
    }
  }

  <form class="code-form" on.submit={submit()}>
    <label>
      "Code"
      <input
        value={edit @typed}
        placeholder="M4T-2718"
        autocomplete="off"
        autocapitalize="characters"
        spellcheck="false"
        aria-invalid={if @is_refused { "true" }}
        on.input={@is_refused = false}
      />
    </label>
    <button>"Open"</button>
    if @is_refused {
      <p class="refusal" role="alert">
        "That isn't a code. One looks like M4T-2718, with a size (S, M or L), colors (3, 4 or 5), a"
        " difficulty (G, T or F), a hyphen, and a number from 1 to 999999 with no leading zero."
      </p>
    }
  </form>
}
