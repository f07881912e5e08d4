// A row of buttons that steps the map through the morning, one chorus at a time.
import ../../src/results { Results }
import ./chorus { Chorus, whole_morning }
import ./words

pub view ChorusPicker(results: Results, choruses: [Chorus], shown: Chorus, on.pick: Chorus) {
  <div class="choruses" role="group" aria-label="Part of the morning">
    <button aria-pressed={shown == whole_morning} on.click={on.pick(whole_morning)}>
      "Whole morning"
    </button>
    for chorus in choruses {
      <button
        aria-label="Show {chorus.label()}"
        aria-pressed={shown == chorus}
        on.click={on.pick(chorus)}
      >
        {words.clock(chorus.from)}
        // Each post has a square, which is filled if it heard anything then.
        <span class="heard-by" aria-hidden="true">
          for post in results.posts {
            <i class="post-{post.number}" class.heard={did_hear(results, post.number, chorus)}></i>
          }
        </span>
      </button>
    }
  </div>
}

fn did_hear(results: Results, post: Int, chorus: Chorus) -> Bool {
  results.bearings.any(it => it.post == post and chorus.has(it.bearing.minute()))
}
