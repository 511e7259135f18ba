// The dialog in which a bubble is chosen.
import icons { Icon }
import locale
import time { Date }
import widgets/dialog { Dialog }
import ../rules/levels { Level, last_number }
import ../rules/record { Stars }
import ../state/aiming
import ../state/opening
import ../state/play
import ../state/saved
import ./free_play { FreePlay }
import ./my_list { MyList }

// The day is read each time the shelf opens, since the page may have been left up overnight.
var opened_on: Date? = none

pub fn open() { @opened_on = locale.local_date(Clock.now()) }

pub fn close() {
  @opened_on = none
  aiming.wait_out_double_click()
}

pub fn choose(level: Level) {
  opening.go_to(level)
  close()
}

pub view Shelf() {
  live total = List.filled_by(last_number, i => Int(saved.stars_at(:numbered(i + 1)))).sum()

  if @opened_on is some(today) {
    <Dialog class="shelf" aria-label="Choose a bubble" on.close={close()}>
      <header>
        <hgroup><h2>"Choose a bubble"</h2><p>"{@total} of {last_number * 3} stars"</p></hgroup>
        <button class="ghost icon" aria-label="Close" on.click={close()}>
          <Icon name={icons.x}/>
        </button>
      </header>
      <div class="shelves">
        <div>
          <button class="daily" on.click={choose(:daily(today))}>
            <Icon name={icons.calendar_days}/>
            <span><Title level={:daily(today)}/></span>
            if saved.is_under_way(:daily(today)) { <UnderWayMark/> }
            <StarRow stars={saved.stars_at(:daily(today))}/>
          </button>
          <div class="levels">
            for number in 1..=last_number {
              <LevelButton level={:numbered(number)} number={number}/>
            }
          </div>
        </div>
        <div>
          <FreePlay/>
          <MyList today={today}/>
        </div>
      </div>
    </Dialog>
  }
}

view LevelButton(level: Level, number: Int) {
  live stars = saved.stars_at(level)
  live is_under_way = saved.is_under_way(level)
  live label = "{level.title()}, {Int(@stars).with_noun("star", "stars")}"

  <button
    class="plain level"
    class.done={@stars > 0}
    aria-label={if @is_under_way { "{@label}, in progress" } else { @label }}
    aria-current={if level == play.level { "true" }}
    autofocus={level == play.level}
    on.click={choose(level)}
  >
    <strong>{number}</strong>
    <StarRow stars={@stars}/>
    if @is_under_way { <UnderWayMark/> }
  </button>
}

pub view UnderWayMark() {
  <span class="under-way" role="img" aria-label="in progress"><Icon name={icons.bookmark}/></span>
}

pub view Title(level: Level) {
  <span>{level.title()}</span>
  if level is :daily(date) { " " <small>{locale.date(date)}</small> }
  if level is :free(code) { " " <small class="code">{code.text()}</small> }
}

pub view StarRow(stars: Stars) {
  <span class="stars" role="img" aria-label="{stars} of 3 stars">
    for star in 0..3 {
      <span class.earned={star < stars}><Icon name={icons.star}/></span>
    }
  </span>
}
