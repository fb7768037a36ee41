import ./stage { Stage }

view Page() {
  <main class="game dark">
    <header><h1>"A Nursery in Every Leaf"</h1></header>
    <Stage/>
  </main>
}
