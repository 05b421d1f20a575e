// The short notices that tell what has just happened.
import widgets/toasts
import ./rules/logbook { Event }
import ./rules/skip { Skip }
import ./words

const news_time = 4s
const skip_time = 5s

pub view Notices(is_hidden: Bool) {
  <toasts.ToastList class="notices" class.hidden={is_hidden}/>
}

pub fn report_event(event: Event) {
  if words.news(event) is some(news) { toasts.show(news, duration: news_time) }
}

pub fn report_cancelling() { toasts.show("The plan is cancelled.", duration: news_time) }

// A skip's notice replaces the last one's. The only toast that can be taken down is one that waits
// for a button, so this asks for a blank one, which notices.css leaves out.
pub action report_skip(skipped: Skip) {
  restart if running

  _ = await toasts.show_with_button(words.skip_news(skipped), "", duration: skip_time)
}

pub fn take_down_skip() { report_skip.stop() }
