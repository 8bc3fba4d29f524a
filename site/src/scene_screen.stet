// One scene's sightings, under each state of its lighting.
import widgets/tabs
import ../../src/sightings
import ./comparison { Comparison }
import ./diagram { Diagram }
import ./lighting_picker { EarlierPicker, LightingPicker }
import ./production_layout { InProduction }
import ./seat_table { SeatTable }

table Tab | label: Str {
  diagram | "Diagram"
  compare | "Before and after"
  seats   | "Table"
}

view SceneScreen(
  production_id: Text,
  scene_id: Int,
  edit lighting: Text = "",
  edit compare_with: Text = "",
  edit tab: Tab = :diagram,
  edit seat: Text = "",
) at "/crew/{production_id}/scenes/{scene_id}" in InProduction {
  live report =
    await Server.sightings.of_scene(production_id, scene_id, @lighting, compare_with: @compare_with)
  live wording = @report.scene.wording

  <title>{@wording.title}</title>
  <div class="scene">
    <aside class="stack">
      <hgroup>
        <h2>
          {@wording.title} if @report.scene.is_cut { " (cut)" }
        </h2>
        <p>{@wording.reminder}</p>
      </hgroup>
      <LightingPicker
        lightings={@report.lightings}
        position={@report.position}
        on.pick={(@lighting, @compare_with) = (value, "")}
      />
    </aside>
    <div class="stack">
      <tabs.Tabs
        id="views"
        aria-label="Views"
        items={Tab.all}
        selected={@tab}
        on.select={@tab = value}
      >
        view label(choice) { {choice.label} }
      </tabs.Tabs>
      <tabs.Panel id="views" class="stack">
        if @tab is not :diagram and @report.earlier is some(earlier) {
          <EarlierPicker
            lightings={@report.lightings}
            position={@report.position}
            earlier={earlier}
            on.pick={@compare_with = value}
          />
        }
        match @tab {
          :diagram => <Diagram report={@report} chosen={edit @seat}/>
          :compare => <Comparison report={@report}/>
          :seats => <SeatTable report={@report}/>
        }
      </tabs.Panel>
    </div>
  </div>
}
