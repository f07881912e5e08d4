// The first screen lists the mornings that this person may see.
import icons { Icon }
import locale
import ../../src/account
import ../../src/mornings { ListedMorning }
import ./layout { Shell }
import ./morning_forms { NewMorningDialog }
import ./today

view MorningsScreen() at "/" in Shell {
  live listed = await Server.mornings.list()
  live is_leader = await Server.account.is_leader()
  var is_planning = false

  <title>"Mornings"</title>
  <header>
    <h1>"Mornings"</h1>
    if @is_leader {
      <button class="primary" on.click={@is_planning = true}>
        <Icon name={icons.plus}/>"Plan a morning"
      </button>
    }
  </header>
  if @listed.is_empty() { <NoMornings is_leader={@is_leader}/> }
  <ul class="mornings">
    for morning in @listed { <MorningCard morning={morning}/> }
  </ul>
  if @is_planning {
    <NewMorningDialog earlier={@listed} on.close={@is_planning = false}/>
  }
}

view NoMornings(is_leader: Bool) {
  <div class="empty">
    <Icon name={icons.sunrise}/>
    <h2>"No mornings yet"</h2>
    if is_leader {
      <p>"Plan one, enter its listening posts, and give each post a listener."</p>
    } else {
      <p>"A morning appears here as soon as your leader gives you a post in it."</p>
    }
  </div>
}

view MorningCard(morning: ListedMorning) {
  live date = morning.details.date
  live is_today = today.date == @date

  <li class="card" class.today={@is_today}>
    <span class="day" aria-hidden="true">
      if @is_today { "Today" } else { {locale.month_name(@date.month, short: true)} }
      <b>"{@date.day}"</b>
    </span>
    <div class="summary">
      <a href="/mornings/{morning.id}">{morning.details.site}</a>
      <p class="muted">
        <time>{locale.date(@date)}</time>
        " · {morning.post_count.with_noun("post", "posts")}"
      </p>
      if morning.my_post is some(name) { <p>"Your post: " <b>{name}</b></p> }
    </div>
    <StatusBadge is_closed={morning.is_closed}/>
  </li>
}

pub view StatusBadge(is_closed: Bool) {
  if is_closed {
    <span class="badge">"Closed"</span>
  } else {
    <span class="badge success">"Open"</span>
  }
}
