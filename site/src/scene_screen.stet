// One scene's sightings, under each state of its lighting.
import ../../src/sightings
import ./diagram { Diagram }
import ./lighting_picker { LightingPicker }
import ./production_layout { InProduction }

view SceneScreen(
  production_id: Text,
  scene_id: Int,
  edit lighting: Text = "",
  edit seat: Text = "",
) at "/crew/{production_id}/scenes/{scene_id}" in InProduction {
  live report = await Server.sightings.of_scene(production_id, scene_id, @lighting)
  live wording = @report.scene.wording

  <title>{@wording.title}</title>
  <div class="scene">
    <aside class="stack">
      <hgroup>
        <h2>
          {@wording.title} if @report.scene.is_cut { " (cut)" }
        </h2>
        <p>{@wording.reminder}</p>
      </hgroup>
      <LightingPicker
        lightings={@report.lightings}
        position={@report.position}
        on.pick={@lighting = value}
      />
    </aside>
    <div class="stack">
      <Diagram report={@report} chosen={edit @seat}/>
    </div>
  </div>
}
