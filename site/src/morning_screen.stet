// One morning, with a tab for each thing that this person can do in it.
import locale
import widgets/tabs
import ../../src/mornings { Overview }
import ../../src/results { Results }
import ./bearings_table { BearingsTable }
import ./crossings_table { CrossingsTable }
import ./downloads { DownloadMenu }
import ./layout { Shell }
import ./leader_buttons { LeaderButtons }
import ./listening_panel { ListeningPanel }
import ./map_panel { MapPanel }
import ./mornings_screen { StatusBadge }
import ./posts_panel { PostsPanel }
import ./survey_lines { FollowSurveys, MorningSurveys }

table Tab   | label: Str {
  listen    | "Your post"
  map       | "Map"
  crossings | "Crossings"
  bearings  | "Bearings"
  posts     | "All posts"
}

view MorningScreen(id: Text, edit tab: Tab? = none) at "/mornings/{id}" in Shell {
  live morning = await Server.mornings.overview(id)

  <title>"{@morning.details.site}, {locale.date(@morning.details.date)}"</title>
  if @morning.closed_at is none {
    <OpenMorning morning={@morning} tab={edit @tab}/>
  } else {
    <ClosedMorning morning={@morning} tab={edit @tab}/>
  }
}

view OpenMorning(morning: Overview, edit tab: Tab?) {
  live shown: Tab = if @tab == :posts { :posts } else { :listen }

  <Heading morning={morning}/>
  if morning.my_post is some(post) {
    <TabRow items={[Tab.listen, Tab.posts]} shown={@shown} on.select={@tab = value}>
      if @shown is :listen {
        <ListeningPanel morning={morning} post={post} key={post.id}/>
      } else {
        <PostsPanel morning={morning}/>
      }
    </TabRow>
  } else {
    <PostsPanel morning={morning}/>
  }
}

view ClosedMorning(morning: Overview, edit tab: Tab?) {
  live results = Server.results.of(morning.id)
  live shown: Tab = if @tab == :listen { :map } else { @tab else :map }
  var chosen: Int? = none  // a position in the list of crossings
  var surveys = MorningSurveys {}
  live shown_surveys = if morning.may_lead { @surveys } else { MorningSurveys {} }

  // After a correction, that position may be some other crossing's.
  task forget_choice {
    restart on @results?.crossings

    @chosen = none
  }

  // This waits for the results, so that no merge competes with them.
  if morning.may_lead and @results is not none {
    <FollowSurveys morning_id={morning.id} surveys={edit @surveys}/>
  }
  <Heading morning={morning}>
    if @results is some(results) {
      <DownloadMenu details={morning.details} results={results}/>
    }
  </Heading>
  <TabRow
    items={[Tab.map, Tab.crossings, Tab.bearings, Tab.posts]}
    shown={@shown}
    on.select={@tab = value}
  >
    match (@shown, @results) {
      (:posts, _) => <PostsPanel morning={morning}/>
      (_, none) => <p class="muted" role="status">"Crossing the bearings…"</p>
      (:crossings, some(results)) => <CrossingsTable
        results={results}
        on.choose={(@chosen, @tab) = (value, :map)}
      />
      (:bearings, some(results)) => <BearingsTable morning={morning} results={results}/>
      (_, some(results)) => <MapPanel
        results={results}
        surveys={@shown_surveys}
        chosen={edit @chosen}
      />
    }
  </TabRow>
}

// The children are buttons.
view Heading(morning: Overview, children: view()) {
  <header>
    <hgroup>
      <h1>{morning.details.site}</h1>
      <p>
        "{locale.date(morning.details.date, :full)} "
        if morning.details.declination != 0 { "· Declination {morning.details.declination}° " }
        <StatusBadge is_closed={morning.closed_at is not none}/>
        if morning.corrected_at is some(moment) {
          " "
          <span class="badge warning">"Corrected {locale.date_time(moment)}"</span>
        }
      </p>
    </hgroup>
    <div class="row">
      children()
      if morning.may_lead { <LeaderButtons morning={morning}/> }
    </div>
  </header>
}

view TabRow(items: [Tab], shown: Tab, on.select: Tab, children: view()) {
  <tabs.Tabs
    id="parts"
    aria-label="Parts of the morning"
    items={items}
    selected={shown}
    on.select={on.select(value)}
  >
    view label(item) { {item.label} }
  </tabs.Tabs>
  <tabs.Panel id="parts">children()</tabs.Panel>
}
