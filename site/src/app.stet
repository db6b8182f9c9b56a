view Page() {
  <main class="flow"><h1>"The Frog Who Prefers Backward"</h1></main>
}
