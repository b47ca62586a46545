import ./picture { Picture }
import ./solids { Solid }

view Page() {
  <main class="dark">
    <h1>"Which face is nearer?"</h1>
    for solid in Solid.all {
      <Picture solid={solid} pixels={400} aria-label={solid.title}/>
    }
  </main>
}
