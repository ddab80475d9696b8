import ./stage { Stage }

view Page() {
  <main>
    <header><h1>"Swap the Bruised Tomato"</h1></header>
    <div class="stage"><Stage/></div>
  </main>
}
