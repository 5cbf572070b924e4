// Today's date, kept up to date, since a year of the closure may end while the page is open.
import ../shelf

pub helper calendar() {
  pub var today = shelf.today()

  task follow_the_date {
    loop {
      await sleep(1m)
      if shelf.today() != @today { @today = shelf.today() }
    }
  }
}
