// The part of the shelf that opens free bubbles.
import ../rules/codes { BubbleSize, Code, Difficulty, Kind, tidied }
import ../state/dialogs
import ../state/opening
import ../state/play
import ../state/saved
import ./shelf

pub view FreePlay() {
  live kind = saved.chosen_kind

  fn blow() {
    opening.open_new_code(@kind)
    dialogs.close()
  }

  <section class="free-play" aria-label="Free play">
    <h3>"Free play"</h3>
    <div class="segmented" role="group" aria-label="Size">
      for size in BubbleSize.all {
        <Choice kind={Kind { ..@kind, size }}>{size.label}</Choice>
      }
    </div>
    <div class="segmented" role="group" aria-label="Colors">
      for colors in 3..=5 {
        <Choice kind={Kind { ..@kind, colors }}>"{colors} colors"</Choice>
      }
    </div>
    <div class="segmented" role="group" aria-label="Difficulty">
      for difficulty in Difficulty.all {
        <Choice kind={Kind { ..@kind, difficulty }}>{difficulty.label}</Choice>
      }
    </div>
    <p class="terms" role="status">
      "{@kind.size.columns} columns by {@kind.size.rows} rows. {terms_of(@kind.difficulty)}"
    </p>
    <button class="primary" autofocus={play.level is :free(_)} on.click={blow()}>"Blow"</button>
    <CodeForm/>
  </section>
}

view Choice(kind: Kind, children: view()) {
  <button aria-pressed={kind == saved.chosen_kind} on.click={saved.keep_choices(kind)}>
    children()
  </button>
}

table terms_of(difficulty: Difficulty) -> Str {
  :gentle   => "You get par plus three moves."
  :tricky   => "You get par plus one move, and always clearing the largest patch loses."
  :fiendish => "You get just par. Always clearing the largest patch loses, and so does always leaving the fewest patches."
}

view CodeForm() {
  var typed = ""
  var is_refused = false

  fn submit() {
    if Code.parse(tidied(@typed)) is some(code) {
      shelf.choose(:free(code))
    } else {
      @is_refused = true
    }
  }

  <form class="code-form" on.submit={submit()}>
    <label>
      "Code"
      <input
        value={edit @typed}
        placeholder="M4T-2718"
        autocomplete="off"
        autocapitalize="characters"
        spellcheck="false"
        aria-invalid={if @is_refused { "true" }}
        on.input={@is_refused = false}
      />
    </label>
    <button>"Open"</button>
    if @is_refused {
      <p class="refusal" role="alert">
        "That isn't a code. One looks like M4T-2718, with a size (S, M or L), colors (3, 4 or 5), a"
        " difficulty (G, T or F), a hyphen, and a number from 1 to 999999 with no leading zero."
      </p>
    }
  </form>
}
