// Says how long ago something happened.
import locale
import widgets/relative_time { RelativeTime }

// For its first minute RelativeTime says "now", which reads oddly in "Asked by bo now".
pub view TimeAgo(at: Moment) {
  var is_recent = Clock.now() < at + 1m

  task age {
    restart on at

    time_left = at + 1m - Clock.now()
    @is_recent = time_left > 0s
    if @is_recent { await sleep(time_left) }
    @is_recent = false
  }

  if @is_recent {
    <time datetime="{at}" title={locale.date_time(at)}>"just now"</time>
  } else {
    <RelativeTime at={at} is_past={true}/>
  }
}
