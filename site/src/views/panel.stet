import ./blockages { Blockages }

pub view Panel() {
  <aside class="panel"><Blockages/></aside>
}
