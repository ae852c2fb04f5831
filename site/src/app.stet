import ./views/slip_tab { SlipTab }

view Page() {
  <main class="stack"><SlipTab/></main>
}
