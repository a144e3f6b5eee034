// The dialog that lists the chairs, pairs and breeds that could seat one customer.
import ./art/furniture { Portrait }
import ./double_press
import ./game
import ./pairing { Pairing }
import ./rules/customers { Customer, customer }
import ./rules/prospects { Candidate, Couple, Lead, Prospects, WildPair }
import ./rules/shop { crowns_per_pick }
import ./shop_dialog { ShopDialog }
import ./words/needs { needs_in_words }
import ./words/phrases { listed }
import ./words/predictions { care_in_words }

// If a pair is chosen, their mate dialog takes this one's place.
pub view ProspectsDialog(number: Size, on.close) {
  var chosen: Couple? = none

  live person = customer(number)

  fn try_out(id: Size) {
    game.start_trial(id, number)
    on.close()
  }

  fn court(couple: Couple) {
    game.choose(couple.mother.id)
    game.go_to(:yard)
    @chosen = couple
  }

  if @chosen is some(couple) and game.shop.chair(couple.mother.id) is some(mother) {
    <Pairing mother={mother} mate={couple.father.id} picks={couple.picks} on.close={on.close()}/>
  } else if game.shop.waiting.has(number) {
    <ShopDialog class="prospects" aria-label="{@person.name}'s prospects" on.close={on.close()}>
      <hgroup>
        <h2 tabindex="-1" autofocus>"{@person.name}'s prospects"</h2>
        <p>{needs_in_words(@person)}</p>
      </hgroup>
      <Lists person={@person} on.try_out={try_out(value)} on.court={court(value)}/>
      <footer><button on.click={on.close()}>"Close"</button></footer>
    </ShopDialog>
  }
}

view Lists(person: Customer, on.try_out: Size, on.court: Couple) {
  live found = Prospects(game.shop.herd, person)

  <h3>"Chairs that would suit"</h3>
  if @found.chairs.is_empty() { <p>"No chair in the yard would suit."</p> }
  <ul class="candidates">
    for candidate in @found.chairs key candidate.chair.id {
      <CandidateRow candidate={candidate} on.choose={on.try_out(candidate.chair.id)}/>
    }
  </ul>
  <h3>"The best pairs"</h3>
  if @found.couples.is_empty() {
    <p>"No pair in the yard could have a foal that suits."</p>
  } else {
    <p>"The odds leave out mutations."</p>
  }
  <ul class="couples">
    for couple in @found.couples key (couple.mother.id, couple.father.id) {
      <CoupleRow couple={couple} on.choose={on.court(couple)}/>
    }
  </ul>
  if @found.chairs.is_empty() and @found.couples.is_empty() {
    <h3>"From the dealer"</h3>
    if @found.is_hopeless() { <p>"It will take more than one pairing, or a mutation."</p> }
    if not @found.wild_pairs.is_empty() {
      <p>"No single breed would help, but two could have a foal that suits."</p>
    }
    <ul class="leads">
      for lead in @found.leads key lead.breed { <LeadRow lead={lead}/> }
      for pair in @found.wild_pairs key (pair.first, pair.second) { <WildPairRow pair={pair}/> }
    </ul>
  }
}

view CandidateRow(candidate: Candidate, on.choose) {
  live chair = candidate.chair

  <li>
    <button class="prospect" disabled={not @chair.is_grown()} on.click={on.choose()}>
      <Portrait frame={@chair.frame} shine={@chair.shine}/>
      <span>
        <b>{@chair.name}</b>
        " Needs {care_in_words(candidate.care)}."
        if not @chair.is_grown() {
          " It has {@chair.days_to_go().with_noun("day", "days")} to grow."
        }
      </span>
    </button>
  </li>
}

view CoupleRow(couple: Couple, on.choose) {
  live days = couple.days_until_ready()

  fn choose(click: PointerEvent) {
    double_press.note_press(click)
    on.choose()
  }

  <li>
    <button class="prospect" disabled={@days > 0} on.click={choose(event)}>
      <Portrait frame={couple.mother.frame} shine={couple.mother.shine}/>
      <Portrait frame={couple.father.frame} shine={couple.father.shine}/>
      <span>
        <b>"{couple.mother.name} and {couple.father.name}"</b>
        " {couple.suiting} of 32 would suit{price_of(couple.picks.size)}. "
        if @days == 0 { "Ready now." } else { "Ready in {@days.with_noun("day", "days")}." }
      </span>
    </button>
  </li>
}

fn price_of(picks: Size) -> Text {
  if picks == 0 { return ", with no picks" }
  ", or all with {picks.with_noun("pick", "picks")} for {picks * crowns_per_pick} crowns"
}

view LeadRow(lead: Lead) {
  <li class="prospect">
    <Portrait frame={lead.breed.frame()}/>
    <span>
      <b>"{lead.breed.label}, {lead.breed.price} crowns"</b>
      if lead.care is some(care) { " It would suit by itself, with {care_in_words(care)}." }
      if not lead.mates.is_empty() {
        " It could have a foal that suits with {listed(lead.mates, "or")}."
      }
    </span>
  </li>
}

view WildPairRow(pair: WildPair) {
  <li class="prospect">
    <Portrait frame={pair.first.frame()}/>
    <Portrait frame={pair.second.frame()}/>
    <span>
      <b>"{pair.first.label} and {pair.second.label}, {pair.price()} crowns"</b>
      " {pair.suiting} of 32 would suit."
    </span>
  </li>
}
