import ./rules/breeds { Breed }

view Page() {
  <main class="flow">
    <h1>"A Small Herd of Chairs"</h1>
    <ul>
      for breed in Breed.all { <li>"{breed.label}: {breed.frame().description()}"</li> }
    </ul>
  </main>
}
