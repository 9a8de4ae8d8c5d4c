import ./page/pane { Pane }

view Page() {
  <main class="carriage"><Pane/></main>
}
