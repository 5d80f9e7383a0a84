// Where the crumbs are. The first three figures are each counted, and none is found by subtracting.
import ./studio

pub view Ledger() {
  live on_ground = studio.sheet.colony.on_ground()
  live in_jaws = studio.sheet.colony.in_jaws()
  live in_nest = studio.sheet.colony.in_nest
  live dropped = studio.sheet.colony.dropped

  <section id="ledger">
    <h2>"Every crumb counted"</h2>
    <div class="bar" aria-hidden="true">
      <span class="ground" style.flex-grow="{@on_ground}"></span>
      <span class="jaws" style.flex-grow="{@in_jaws}"></span>
      <span class="nest" style.flex-grow="{@in_nest}"></span>
    </div>
    <dl>
      <div class="ground"><dt>"On the ground"</dt><dd>{@on_ground.with_commas()}</dd></div>
      <div class="jaws"><dt>"In jaws"</dt><dd>{@in_jaws.with_commas()}</dd></div>
      <div class="nest"><dt>"In the nest"</dt><dd>{@in_nest.with_commas()}</dd></div>
      <div class="total"><dt>"Dropped"</dt><dd>{@dropped.with_commas()}</dd></div>
    </dl>
  </section>
}
