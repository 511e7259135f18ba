// What's said of a bubble wherever it's named: its title, its stars, and whether it's under way.
import icons { Icon }
import locale
import ../rules/levels { Level }
import ../rules/record { Stars }

pub view Title(level: Level) {
  <span>{level.title()}</span>
  if level is :daily(date) { " " <small>{locale.date(date)}</small> }
  if level is :free(code) { " " <small class="code">{code.text()}</small> }
}

pub view StarRow(stars: Stars) {
  <span class="stars" role="img" aria-label="{stars} of 3 stars">
    for star in 0..3 {
      <span class.earned={star < stars}><Icon name={icons.star}/></span>
    }
  </span>
}

pub view UnderWayMark() {
  <span class="under-way" role="img" aria-label="in progress"><Icon name={icons.bookmark}/></span>
}
