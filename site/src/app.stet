import ./picture { Cover, Picture }
import ./reading { Reading }
import ./solids { Solid }

view Page() {
  <main class="dark">
    <h1>"Which face is nearer?"</h1>
    for solid in Solid.all {
      <Picture solid={solid} pixels={400} aria-label={solid.title}/>
      for reading in Reading.all {
        <Picture
          solid={solid}
          cover={Cover { reading }}
          pixels={200}
          aria-label="{solid.title}, {reading.name}"
        />
      }
    }
  </main>
}
