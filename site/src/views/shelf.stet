// The dialog in which a bubble is chosen.
import icons { Icon }
import locale
import time { Date }
import ../rules/levels { Level, last_number }
import ../state/dialogs
import ../state/opening
import ../state/play
import ../state/saved
import ./dialog_frame { DialogFrame }
import ./free_play { FreePlay }
import ./labels { StarRow, Title, UnderWayMark }
import ./my_list { MyList }

// The day is read each time the shelf opens, since the page may have been left up overnight.
pub fn open() {
  dialogs.open(:shelf(locale.local_date(Clock.now()) else return))
}

pub fn choose(level: Level) {
  opening.go_to(level)
  dialogs.close()
}

pub view Shelf(today: Date) {
  live total = List.filled_by(last_number, i => Int(saved.stars_at(:numbered(i + 1)))).sum()

  <DialogFrame class="shelf" title="Choose a bubble" subtitle="{@total} of {last_number * 3} stars">
    <div class="shelves">
      <div>
        <button class="daily" on.click={choose(:daily(today))}>
          <Icon name={icons.calendar_days}/>
          <span><Title level={:daily(today)}/></span>
          if saved.is_under_way(:daily(today)) { <UnderWayMark/> }
          <StarRow stars={saved.stars_at(:daily(today))}/>
        </button>
        <div class="levels">
          for number in 1..=last_number {
            <LevelButton level={:numbered(number)} number={number}/>
          }
        </div>
      </div>
      <div>
        <FreePlay/>
        <MyList today={today}/>
      </div>
    </div>
  </DialogFrame>
}

view LevelButton(level: Level, number: Int) {
  live stars = saved.stars_at(level)
  live is_under_way = saved.is_under_way(level)
  live label = "{level.title()}, {Int(@stars).with_noun("star", "stars")}"

  <button
    class="plain level"
    class.done={@stars > 0}
    aria-label={if @is_under_way { "{@label}, in progress" } else { @label }}
    aria-current={if level == play.level { "true" }}
    autofocus={level == play.level}
    on.click={choose(level)}
  >
    <strong>{number}</strong>
    <StarRow stars={@stars}/>
    if @is_under_way { <UnderWayMark/> }
  </button>
}
