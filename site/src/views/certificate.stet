// The appraiser's report on the cut.
import icons { Icon }
import ../money { dollars, gain_or_loss }
import ../rules/appraisal { Appraisal, Forgone, Merit, carats, fine_percent, price_of }
import ../rules/season { Trade }

// A season's stone has a `trade`, and shows its money in place of stars.
pub view Certificate(appraisal: Appraisal, trade: Trade?) {
  puzzle = appraisal.puzzle

  <section class="certificate light" aria-label="Appraisal">
    <p class="heading">"Certificate of appraisal"</p>
    <h3 tabindex="-1" autofocus>{verdict(appraisal)}</h3>
    <p class="price">{dollars(appraisal.price())}</p>
    <dl>
      <Entry name="Clean piece">
        if appraisal.kept is none { "None" } else { {carats(appraisal.weight)} }
      </Entry>
      <Entry name="Best possible">{carats(appraisal.best_weight)}</Entry>
      <Entry name="Share of the best">"{appraisal.percent()}%"</Entry>
      <Entry name="Flaws marked">"{appraisal.flaws_found} of {puzzle.flaws.size}"</Entry>
      <Entry name="Looks taken">"{appraisal.looks}"</Entry>
    </dl>
    if trade is some(it) { <Balance trade={it}/> } else { <Merits appraisal={appraisal}/> }
  </section>
}

pub view Passed(forgone: Forgone, trade: Trade) {
  <section class="certificate light" aria-label="Appraisal">
    <p class="heading">"Returned to the dealer"</p>
    <h3 tabindex="-1" autofocus>"Passed"</h3>
    <dl>
      <Entry name="Flaws">"{forgone.puzzle.flaws.size}"</Entry>
      <Entry name="Best possible">{carats(forgone.weight())}</Entry>
      <Entry name="It would have fetched">{dollars(price_of(forgone.weight()))}</Entry>
    </dl>
    <Balance trade={trade}/>
  </section>
}

view Merits(appraisal: Appraisal) {
  <ul>
    for merit in Merit.all key merit.name {
      is_earned = appraisal.has(merit)
      <li class.earned={is_earned}>
        <span role="img" aria-label={if is_earned { "Earned" } else { "Not earned" }}>
          <Icon name={icons.star}/>
        </span>
        {condition_of(merit, appraisal.puzzle.design.par)}
      </li>
    }
  </ul>
}

view Balance(trade: Trade) {
  <dl>
    <Entry name="Paid for the stone">{dollars(trade.cost)}</Entry>
    <Entry name="Fees">{dollars(trade.fees())}</Entry>
  </dl>
  <p class="gain" class.loss={trade.gain() < 0}>{gain_or_loss(trade.gain())}</p>
}

view Entry(name: Str, children: view()) {
  <div><dt>{name}</dt><dd>children()</dd></div>
}

fn verdict(appraisal: Appraisal) -> Str {
  if appraisal.kept is none { return "Ruined" }
  if appraisal.has(:fine_cut) { return "A master's cut" }
  match appraisal.percent() {
    85..=100 => "A fine stone"
    60..=84 => "A cautious cut"
    else => "Clean, but small"
  }
}

fn condition_of(merit: Merit, par: Int) -> Text {
  match merit {
    :fine_cut => "A clean piece, {fine_percent}% of the best or more"
    :all_found => "A clean piece, with every flaw marked"
    :few_looks => "Clean and all marked, in {par} looks or fewer"
  }
}
