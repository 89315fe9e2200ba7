// Carries out `save`, which takes a verse from the room to the songbook.
import error
import shared_state
import server/rate
import server/rules
import server/saved_state
import ./announcing
import ./company { Name }
import ./delivery { reply }
import ./outboxes
import ./refusal { Refusal }
import ./room { Shared }
import ./songbook { database, Title }

// Pages are never removed, so this keeps one address from filling the songbook in an afternoon.
const saves = rate.Rate { name: "saves", n: 60, per: 1h }

// The room hears of a page only once it's on disk. It's who led when they asked that counts, so the
// lead may have moved on by then.
pub fn save(name: Name, source: u64, verse: Int, title: Title) {
  // The page is the one that this visitor asked for, and it's announced only once it's stored.
  claim before songbook.Songbook.add(_, page) {
    room.Room.page_to_save(_, name, verse, title) returned page
  }

  claim before outboxes.Outboxes.tell_everyone(_, _, _) {
    songbook.Songbook.add returned _ and saved_state.Database.change returned _
  }

  page = shared_state.read(Shared, room => room.page_to_save(name, verse, title))
  if not rate.spend(saves, "{source}", 1) { fail Refusal.saving_too_often }
  number = database.change(
    rules.no_caller(),
    (book, _) => book.add(page),
  ) catch error.Error(failure) {
    Log.line("can't save a page: {failure}")
    outcome = if failure.had_no_effect() { "wasn't saved" } else { "may not have been saved" }
    return reply(name, "! That verse {outcome}. It's safe to try again.")
  }

  news = "* {name} saves verse {verse} as \"{title}\", on page {number} of the songbook."
  announcing.announce(news)
}
