// The dialog that lists the chairs, pairs and breeds that could seat one customer.
import ./art/furniture { Portrait }
import ./double_press
import ./game
import ./pairing { Pairing }
import ./rules/customers { Customer, customer }
import ./rules/prospects { BreedPair, Candidate, HelpfulBreed, Prospects, YardPair }
import ./rules/shop { crowns_per_pick }
import ./shop_dialog { ShopDialog }
import ./words/needs { needs_in_words }
import ./words/phrases { listed }
import ./words/predictions { care_in_words, share_in_words }

// If a pair is chosen, their mate dialog takes this one's place.
pub view ProspectsDialog(number: Size, on.close) {
  var chosen: YardPair? = none

  live person = customer(number)

  fn try_out(id: Size) {
    game.start_trial(id, number)
    on.close()
  }

  fn court(pair: YardPair) {
    game.choose(pair.mother.id)
    game.go_to(:yard)
    @chosen = pair
  }

  if @chosen is some(pair) and game.shop.chair(pair.mother.id) is some(mother) {
    <Pairing mother={mother} mate={pair.father.id} picks={pair.picks} on.close={on.close()}/>
  } else if game.shop.waiting.has(number) {
    <ShopDialog class="prospects" aria-label="{@person.name}'s prospects" on.close={on.close()}>
      <hgroup>
        <h2 tabindex="-1" autofocus>"{@person.name}'s prospects"</h2>
        <p>{needs_in_words(@person)}</p>
      </hgroup>
      <Lists person={@person} on.try_out={try_out(value)} on.court={court(value)}/>
      <footer><button on.click={on.close()}>"Close"</button></footer>
    </ShopDialog>
  }
}

view Lists(person: Customer, on.try_out: Size, on.court: YardPair) {
  live found = Prospects(game.shop.herd, person)

  match @found {
    :in_yard(chairs, pairs) => <FromYard
      chairs={chairs}
      pairs={pairs}
      on.try_out={on.try_out(value)}
      on.court={on.court(value)}
    />
    :one_breed(breeds) => {
      <FromDealer>
        for help in breeds key help.breed { <HelpfulBreedRow help={help}/> }
      </FromDealer>
    }
    :two_breeds(pairs) => {
      <FromDealer remark="No single breed would help, but two could have a foal that suits.">
        for pair in pairs key (pair.first, pair.second) { <BreedPairRow pair={pair}/> }
      </FromDealer>
    }
    :hopeless => <FromDealer remark="It will take more than one pairing, or a mutation."/>
  }
}

view FromYard(chairs: [Candidate], pairs: [YardPair], on.try_out: Size, on.court: YardPair) {
  <h3>"Chairs that would suit"</h3>
  if chairs.is_empty() { <p>"No chair in the yard would suit."</p> }
  <ul class="candidates">
    for candidate in chairs key candidate.chair.id {
      <CandidateRow candidate={candidate} on.choose={on.try_out(candidate.chair.id)}/>
    }
  </ul>
  <h3>"The best pairs"</h3>
  if pairs.is_empty() {
    <p>"No pair in the yard could have a foal that suits."</p>
  } else {
    <p>"The odds leave out mutations."</p>
  }
  <ul class="yard-pairs">
    for pair in pairs key (pair.mother.id, pair.father.id) {
      <YardPairRow pair={pair} on.choose={on.court(pair)}/>
    }
  </ul>
}

// This begins by saying that the yard is no help. `children` has the rows.
view FromDealer(remark: Str? = none, children: view()) {
  <FromYard chairs={[]} pairs={[]}/>
  <h3>"From the dealer"</h3>
  if remark is some(words) { <p>{words}</p> }
  <ul class="breeds">children()</ul>
}

view CandidateRow(candidate: Candidate, on.choose) {
  live chair = candidate.chair

  <li>
    <button class="prospect" disabled={not @chair.is_grown()} on.click={on.choose()}>
      <Portrait frame={@chair.frame} shine={@chair.shine}/>
      <span>
        <b>{@chair.name}</b>
        " Needs {care_in_words(candidate.care)}."
        if not @chair.is_grown() {
          " It has {@chair.days_to_go().with_noun("day", "days")} to grow."
        }
      </span>
    </button>
  </li>
}

view YardPairRow(pair: YardPair, on.choose) {
  live days = pair.days_until_ready()

  fn choose(click: PointerEvent) {
    double_press.note_press(click)
    on.choose()
  }

  <li>
    <button class="prospect" disabled={@days > 0} on.click={choose(event)}>
      <Portrait frame={pair.mother.frame} shine={pair.mother.shine}/>
      <Portrait frame={pair.father.frame} shine={pair.father.shine}/>
      <span>
        <b>"{pair.mother.name} and {pair.father.name}"</b>
        " {share_in_words(pair.suiting)}{price_of(pair.picks.size)}. "
        if @days == 0 { "Ready now." } else { "Ready in {@days.with_noun("day", "days")}." }
      </span>
    </button>
  </li>
}

fn price_of(picks: Size) -> Text {
  if picks == 0 { return ", with no picks" }
  ", or all with {picks.with_noun("pick", "picks")} for {picks * crowns_per_pick} crowns"
}

view HelpfulBreedRow(help: HelpfulBreed) {
  <li class="prospect">
    <Portrait frame={help.breed.frame()}/>
    <span>
      <b>"{help.breed.label}, {help.breed.price} crowns"</b>
      if help.care is some(care) { " It would suit by itself, with {care_in_words(care)}." }
      if not help.mates.is_empty() {
        " It could have a foal that suits with {listed(help.mates, "or")}."
      }
    </span>
  </li>
}

view BreedPairRow(pair: BreedPair) {
  <li class="prospect">
    <Portrait frame={pair.first.frame()}/>
    <Portrait frame={pair.second.frame()}/>
    <span>
      <b>"{pair.first.label} and {pair.second.label}, {pair.price()} crowns"</b>
      " {share_in_words(pair.suiting)}."
    </span>
  </li>
}
