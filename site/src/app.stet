import ./drawing/print { Print }
import ./rules/scenes { Scene, Setting }

view Page() {
  <main class="flow">
    <h1>"Names for Old Photographs"</h1>
    for setting in Setting.all {
      <Print
        scene={Scene.invent(
          setting,
          if setting == :school { [7, 6, 5] } else { [6, 5] },
          u32(Int(setting)),
        )}
      />
    }
  </main>
}
