import ./placard { Placard }
import ./stage { Stage }

view Page() {
  <main class="dark">
    <div class="stage">
      <Stage/>
      <header>
        <h1>"A Hagfish in the Hand"</h1>
      </header>
    </div>
    <Placard/>
  </main>
}
