// One morning, with a tab for each thing that this person can do in it.
import locale
import widgets/tabs
import ../../src/mornings { Overview }
import ../../src/results
import ./layout { Shell }
import ./leader_buttons { LeaderButtons }
import ./listening_panel { ListeningPanel }
import ./map_panel { MapPanel }
import ./mornings_screen { StatusBadge }
import ./posts_panel { PostsPanel }

table Tab | label: Str {
  listen  | "Your post"
  map     | "Map"
  posts   | "All posts"
}

// The first is the one that the screen opens on.
fn tabs_for(morning: Overview) -> List<Tab> {
  if morning.closed_at is not none { return [:map, :posts] }
  if morning.my_post is none { [:posts] } else { [:listen, :posts] }
}

view MorningScreen(id: Text, edit tab: Tab? = none) at "/mornings/{id}" in Shell {
  live morning = await Server.mornings.overview(id)
  live offered = tabs_for(@morning)
  live shown: Tab = if @tab is some(chosen) and @offered.has(chosen) { chosen } else { @offered[0] }

  <title>"{@morning.details.site}, {locale.date(@morning.details.date)}"</title>
  <header>
    <hgroup>
      <h1>{@morning.details.site}</h1>
      <p>
        "{locale.date(@morning.details.date, :full)} "
        <StatusBadge is_closed={@morning.closed_at is not none}/>
      </p>
    </hgroup>
    if @morning.may_lead { <LeaderButtons morning={@morning}/> }
  </header>
  if @offered.size == 1 {
    <Panel morning={@morning} tab={@shown}/>
  } else {
    <tabs.Tabs
      id="parts"
      aria-label="Parts of the morning"
      items={@offered}
      selected={@shown}
      on.select={@tab = value}
    >
      view label(item) { {item.label} }
    </tabs.Tabs>
    <tabs.Panel id="parts"><Panel morning={@morning} tab={@shown}/></tabs.Panel>
  }
}

view Panel(morning: Overview, tab: Tab) {
  match tab {
    :listen => if morning.my_post is some(post) {
      <ListeningPanel morning={morning} post={post} key={post.id}/>
    }
    :map => <ResultsPanel morning={morning}/>
    :posts => <PostsPanel morning={morning}/>
  }
}

view ResultsPanel(morning: Overview) {
  live results = Server.results.of(morning.id)

  if @results is some(results) {
    <MapPanel results={results}/>
  } else {
    <p class="muted" role="status">"Crossing the bearings…"</p>
  }
}
