view Page() {
  <main class="flow">
    <h1>"Shimmering Bronze Pairs"</h1>
  </main>
}
