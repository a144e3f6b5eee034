import ./art/furniture { Portrait }
import ./rules/breeds { Breed }

view Page() {
  <main class="flow light">
    <h1>"A Small Herd of Chairs"</h1>
    <ul class="row">
      for breed in Breed.all {
        <li class="stack">
          <Portrait frame={breed.frame()} width="240" height="300"/>
          "{breed.label}: {breed.frame().description()}"
        </li>
      }
    </ul>
  </main>
}
