// The dialog that says how to play.
import widgets/shortcuts
import ./cycle { Cycle }
import ./dialog_frame { DialogFrame }
import ./keys

pub view Help() {
  <DialogFrame class="help" title="How to play">
    <p>
      <strong>"Empty the bubble before your moves run out."</strong>
      " A move clears one patch of a single color, even if that's just one cell."
    </p>
    <p>
      <strong>"Falling changes color."</strong>
      " The cells above drain into the gap, and each takes one step through the cycle for every row"
      " that it falls. The preview's beads show how far each will fall, and what it will become."
      " The second map frames the cells that fell."
    </p>
    <Cycle/>
    <p>
      <strong>"Patches connect across the back."</strong>
      " Drag the bubble to turn it, or play on the unrolled map."
    </p>
    <p>
      <strong>"Every bubble can be emptied in time."</strong>
      " Par is the length of the way that this page knows. You earn one star for clearing a bubble,"
      " two if you took no hint, and three if you also made par."
    </p>
    <p>
      <strong>"Each bubble keeps its unfinished try."</strong>
      " Play another, and it will be as you left it when you come back. A bookmark under Bubbles"
      " shows which ones are in progress."
    </p>
    <p>
      <strong>"A restart can be undone."</strong>
      " Undo brings back the unfinished try, along with any help that it had, until you make a move"
      " or take a hint in the new one. A pop is final."
    </p>
    <p>
      <strong>"Your best is shown by par."</strong>
      " It's the fewest moves in which you've won that bubble without a hint."
    </p>
    <p>
      <strong>"One move fewer is a challenge:"</strong>
      " after a win over par, it starts the same bubble with one move fewer than you just used."
    </p>
    <p>
      <strong>"Free play never runs out."</strong>
      " Under Bubbles, choose a size, the colors and a difficulty, and press Blow. Gentle allows par"
      " plus three moves. Tricky allows par plus one, and always clearing the largest patch loses."
      " Fiendish allows just par, and always leaving the fewest patches loses too. These stars aren't"
      " part of the 72."
    </p>
    <p>
      <strong>"Any bubble can be shared."</strong>
      " Press Copy link, or pass on a free bubble's code, such as M4T-2718, to be typed in under"
      " Bubbles. Everyone gets the same bubble, and has their own try at it."
    </p>
    <p>
      <strong>"My list keeps what you've played."</strong>
      " It's under Bubbles, and has each free bubble and earlier daily one that you've won or left"
      " unfinished."
    </p>
    <div class="for-mice">
      <p>"On the keyboard, Enter clears the patch that you've moved to, or that H has ringed."</p>
      <shortcuts.Sheet commands={keys.commands}/>
    </div>
  </DialogFrame>
}
