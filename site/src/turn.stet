// A browser's tabs share its unsaved times, and take turns to send them. Storage has no lock, so a
// tab that crossed times off while another was taking them could lose one.
import browser
import storage
import ./waits

var this_tab = Random.below(1 << 50)
var own_try: Int? = none

live sender = storage.slot<Int?>("stamp-sender", none, shows_notice: false)
live tried = storage.slot<Int?>("stamp-being-sent", none, shows_notice: false)

pub live is_mine = @sender.value == @this_tab

// The id of the stamp that any tab is trying to send.
pub live being_sent = @tried.value

pub fn take_now() {
  if not @is_mine { @sender.set(@this_tab) }
}

pub fn begin_try(stamp_id: Int) {
  @own_try = stamp_id
  @tried.set(stamp_id)
}

pub fn end_try(stamp_id: Int) {
  @own_try = none
  if @being_sent == stamp_id { @tried.set(none) }
}

// A tab that has crashed or been frozen never ends its try.
task end_abandoned_try {
  restart on @being_sent

  stamp_id = @being_sent else return
  await sleep(waits.for_abandoned_try)
  end_try(stamp_id)
}

// A page's calls end with it, so the next page needn't wait.
task end_try_at_close {
  run while @own_try is not none

  window.on_pagehide(_ => if @own_try is some(stamp_id) { end_try(stamp_id) })
  await until false
}
