// How to play.
import icons { Icon }
import widgets/dialog
import ../money { dollars }
import ../rules/appraisal { fine_percent }
import ../rules/season { check_fee, first_look_fee, opening_purse }

pub view Help(on.close) {
  <dialog.Dialog class="help" aria-label="How to play" on.close={on.close()}>
    <header>
      <h2>"How to play"</h2>
      <button class="ghost icon" aria-label="Close" on.click={on.close()}>
        <Icon name={icons.x}/>
      </button>
    </header>
    <p>
      "Light bends as it enters a sapphire, and a facet that it meets at a slant from inside is a mirror. "
      "So one flaw can appear in five places. Every speck is a true image of a flaw, after two reflections at most, and at least two loupes show each flaw."
    </p>
    <Steps/>
    <p>
      "A mark fills in the specks that it explains. It's tagged as wrong if it would have shown a speck where there's only a red ×, "
      "and as a guess until it's just where two of its own lines cross. "
      "Drag a mark to move it, or click it to lift it."
    </p>
    <p>
      "A check of your marks, free or paid for, goes only by the looks taken. False marks can fit one look, and even two can be fooled. "
      "So after just one look at a stone with more than one flaw, you're warned, and asked before the cut."
    </p>
    <p>
      "A clean piece can earn three stars: for being {fine_percent}% of the best possible, for having every flaw marked, "
      "and for marking them all with no more looks than par."
    </p>
    <p>
      "A design's lot is the same stone for everyone. To take one out, type its lot number in the tray and choose the design. "
      "A waiting stone gives way and loses its marks and planned cut, but one that has had a look must be cut first. "
      "A lot that you've cut isn't given again."
    </p>
    <Seasons/>
    <p class="muted">
      "With a keyboard, tab to the stone and aim with the arrow keys. Shift goes faster, and Enter places or lifts a mark."
    </p>
  </dialog.Dialog>
}

view Seasons() {
  <h3>"Seasons"</h3>
  <p>
    "The tray's stones are free. In a season, which you start from the tray, you trade eight stones from a purse of {dollars(opening_purse)}. "
    "There are no stars: the aim is the best final purse."
  </p>
  <ul>
    <li>
      <strong>"Looks "</strong>
      "at each stone cost {dollars(first_look_fee)}, then {dollars(2 * first_look_fee)}, then {dollars(3 * first_look_fee)}, and so on. "
      "Tracing, marking and planning are free."
    </li>
    <li>
      <strong>"A check "</strong>
      "costs {dollars(check_fee)}. Only that gives the red ×s, and says which marks are wrong or guesses. "
      "It lasts until you change a mark or look again."
    </li>
    <li>
      <strong>"The cut "</strong>
      "buys the stone at its asking price, which your purse has to cover, and then sells the clean piece."
    </li>
    <li>
      <strong>"A pass "</strong>
      "is free, and shows the flaws, but fees aren't refunded and the stone never comes back."
    </li>
  </ul>
}

pub view Steps() {
  <ol>
    <li><strong>"Look "</strong>"through a loupe, and specks appear along the stone's edge."</li>
    <li>
      <strong>"Trace "</strong>
      "a speck by clicking it. Its flaw is somewhere on that line, perhaps after a bounce."
    </li>
    <li><strong>"Mark "</strong>"each flaw by clicking where the lines really meet."</li>
    <li>
      <strong>"Cut "</strong>
      "once, in a straight line, to leave the largest piece that has no flaw."
    </li>
  </ol>
}
