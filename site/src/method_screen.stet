// Explains how groups are found, with the thresholds that the server uses.
import ../../share/survey { default_reach }
import ../../share/thresholds {
  group_radius, max_minutes_apart, max_support_miss, min_crossing_angle,
}
import ./layout { Shell }
import ./sketch { Sketch }
import ./words

view MethodScreen() at "/method" in Shell {
  <title>"How it works"</title>
  <h1>"How it works"</h1>
  <div class="halves">
    <div class="stack">
      <Sketch/>
      <h2>"A morning"</h2>
      <ol class="stack">
        <li>
          "The leader enters each post's distance east and north of camp, and picks its listener."
        </li>
        <li>"Before you set out, check that everyone's watches agree."</li>
        <li>
          "When a song begins, note the minute, and then take its compass bearing. If there's no signal, use a notebook and type it up at camp."
        </li>
        <li>
          "Nobody sees another post's bearings, not even the leader, so nobody is swayed by them."
        </li>
        <li>
          "When every post has finished, the leader closes the morning, and everyone gets the map."
        </li>
      </ol>
      <h2>"A survey"</h2>
      <p>
        "A leader can put a site's mornings together in a survey. Each likely group joins the nearest named group within the survey's reach, which starts at {words.meters(default_reach)}. Failing that, it joins the nearest unnamed group within reach, or else starts a new one. A group is Confirmed if it sang on two or more different dates."
      </p>
      <ul class="limits">
        <li>
          "The mornings must be measured from the same camp. The app can't tell if they aren't."
        </li>
        <li>"Close neighbors can merge into one group, even if one morning lists them apart."</li>
        <li>
          "“Confirmed” doesn't mean seen. It only means that songs were placed there on different dates."
        </li>
      </ul>
    </div>
    <div class="stack">
      <h2>"What makes a crossing"</h2>
      <ul class="conditions">
        <li>"The two bearings are from different posts."</li>
        <li>"The songs began within {max_minutes_apart} minutes of each other."</li>
        <li>"The rays meet in front of both listeners."</li>
        <li>"The rays are at least {min_crossing_angle}° from parallel."</li>
      </ul>
      <h2>"What supports one"</h2>
      <p>
        "When two groups sing together, rays also cross where there are no lemurs. So a crossing is only marked as supported if a third post heard a song within {max_minutes_apart} minutes of both, and points within {max_support_miss}° of it."
      </p>
      <h2>"What makes a likely group"</h2>
      <p>
        "The crossings of a song that three posts agree on are averaged, and each bearing counts toward one song. A song within {words.meters(group_radius)} of a group is taken to be that group's. This is a guide to where to look, and not a count: close neighbors can merge, and a group that moves can show twice."
      </p>
      <p>
        "When songs are close together, the match with the most posts wins. Start times, and then directions, only choose between matches with as many posts. That can't always be right: even with good watches, groups that sing within two minutes of each other can be lost or misplaced. Also, a watch that's a minute or two off can favor the wrong match, and groups that begin in the same minute are told apart by direction alone."
      </p>
    </div>
  </div>
}
