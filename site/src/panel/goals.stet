// What the lane asks for, and how the last run did.
import icons { Icon }
import ../rules/posts { Post }
import ../rules/verdict { demand_text, verdict }
import ../show
import ../workshop

pub view Goals() {
  <section class="goals">
    <h2>{workshop.lane.title}</h2>
    <div class="story" role="status">
      if show.reel.has_reached_end { <Verdict/> } else { <p>{workshop.plan.brief}</p> }
    </div>
    <ol class="posts" aria-label="Marker posts">
      for index, post in workshop.plan.posts key index { <PostRow index={index} post={post}/> }
    </ol>
  </section>
}

view PostRow(index: Int, post: Post) {
  live is_scored = index < workshop.trial.score_by(show.reel.seconds)
  live demand = if post.demand == :nothing { "" } else { ", {demand_text(post.demand)}" }

  <li class.scored={@is_scored}>
    <span class="disk">"{index + 1}"</span>
    <span>"At {F64(post.mark) / 100.0} m, rails {post.ribbon} cm up{@demand}"</span>
    if @is_scored and workshop.trial.seconds_at(index) is some(seconds) {
      <b class="number">"{tenths_up(seconds)} s"</b>
    }
  </li>
}

// Times are rounded up, so that one that misses a limit never looks as if it met it.
fn tenths_up(seconds: F64) -> Text { ((seconds * 10.0).ceil() / 10.0).to_fixed(1) }

view Verdict() {
  live said = verdict(workshop.trial)
  live is_won = workshop.trial.earns(:uphill)

  <div class="verdict" class.won={@is_won}>
    <h3>{@said.title}</h3>
    <p>{@said.detail}</p>
    if @is_won and workshop.lane.next() is some(next) {
      <button class="link" on.click={workshop.open(next)}>
        "On to {next.title}" <Icon name={icons.arrow_right}/>
      </button>
    }
  </div>
}
