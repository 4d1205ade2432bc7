import ./emblem { Emblem, Kind }

pub view Legend() {
  <div class="legend">
    <h2>"How to read a tree"</h2>
    <ul>
      <Entry kind={:blossom} name="A blossom">" for each check mark."</Entry>
      <Entry kind={:open_fan} name="A fan">" for each week that beats its goal."</Entry>
      <Entry kind={:shelter} name="A breeze">
        " for the next lean week. It uses all the open fans, which then fold."
      </Entry>
      <Entry kind={:frost} name="Frost">" for a missed goal with no fan."</Entry>
      <Entry kind={:lantern} name="A lantern">" for a week of rest, which never frosts."</Entry>
      <Entry kind={:small_lantern} name="A small lantern">
        " for a goal eased by rest days. A fan still takes beating the full goal."
      </Entry>
      <Entry kind={:peach} name="A peach">" for a month with goals met and no frost."</Entry>
    </ul>
  </div>
}

view Entry(kind: Kind, name: Str, children: view()) {
  <li>
    <Emblem kind={kind}/>
    <span><strong>{name}</strong> children()</span>
  </li>
}
