// The customers who helped win business, beginning with those who haven't been thanked.
import avatar { Avatar }
import calls
import icons { Icon }
import locale
import widgets/dialog
import ../../src/thanks { Champion, Win }
import ./layout { Shell }
import ./wording

view ThanksScreen() at "/thanks" in Shell {
  live board = await Server.thanks.board()
  live owed = @board.champions.filter(it => not it.owed.is_empty())
  live thanked = @board.champions.filter(it => it.owed.is_empty())

  <title>"Thanks"</title>
  <header>
    <hgroup><h1>"Thanks"</h1><p>"Customers whose calls helped us win."</p></hgroup>
  </header>
  <dl class="stats">
    <div><dt>"Won with their help"</dt><dd>{wording.dollars(@board.value_won)}</dd></div>
    <div><dt>"Deals won"</dt><dd>"{@board.deals_won}"</dd></div>
    <div><dt>"Customers to thank"</dt><dd>"{@owed.size}"</dd></div>
  </dl>
  if @board.champions.is_empty() {
    <p class="empty">
      "A customer appears here when they've completed a call and that deal is won."
    </p>
  }
  <Group heading="They deserve thanks" champions={@owed}/>
  <Group heading="Already thanked" champions={@thanked}/>
}

view Group(heading: Str, champions: [Champion]) {
  if not champions.is_empty() {
    <section>
      <h2>{heading}</h2>
      <ul class="cards">
        for champion in champions { <ChampionCard champion={champion}/> }
      </ul>
    </section>
  }
}

view ChampionCard(champion: Champion) {
  <li class="card champion" tabindex="-1">
    <Avatar name={champion.name}/>
    <div class="details">
      <h3><a href="/customers/{champion.id}">{champion.name}</a></h3>
      <p class="muted">
        "Helped win {wording.dollars(champion.value_won)} · Managed by {champion.manager}"
      </p>
      <ul class="wins">
        for win in champion.wins { <WinLine win={win}/> }
      </ul>
    </div>
    if champion.is_mine and not champion.owed.is_empty() { <ThankButton champion={champion}/> }
  </li>
}

view WinLine(win: Win) {
  <li class.owed={win.thanked is none}>
    <Icon name={if win.thanked is none { icons.trophy } else { icons.check }}/>
    <span>
      "{win.buyer}, {wording.dollars(win.value)}"
      if win.thanked is some(thanked) {
        <span class="muted">
          " · Thanked by {thanked.by_name} on {locale.date(thanked.day)}"
          if not thanked.note.is_blank() { ": {thanked.note}" }
        </span>
      }
    </span>
  </li>
}

view ThankButton(champion: Champion) {
  live decision = calls.deciding_on(champion.owed)
  var is_asking = false

  <button aria-label="Record thanks to {champion.name}" on.click={@is_asking = true}>
    <Icon name={icons.gift}/>"Record thanks"
  </button>
  if @is_asking {
    <dialog.Dialog aria-label="Record thanks" on.close={@is_asking = false}>
      <form
        on.submit={
          await Server.thanks.record(champion.id, @decision.seen, form)
          @is_asking = false
        }
      >
        <hgroup>
          <h2>"Have you thanked {champion.name}?"</h2>
          <p>"This only tells your colleagues. Nothing is sent to the customer."</p>
        </hgroup>
        <label>
          "How did you thank them?"
          <textarea name="note" placeholder="A handwritten card"></textarea>
        </label>
        <footer>
          <button type="button" on.click={@is_asking = false}>"Not yet"</button>
          <button class="primary">"Yes, I have"</button>
        </footer>
      </form>
    </dialog.Dialog>
  }
}
