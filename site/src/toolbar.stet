// The row of tools and switches that lies over the bedrock.
import icons { Icon }
import ./controls { Pace }
import ./tool { Tool, tools }

pub view Toolbar() {
  <footer class="toolbar">
    <div class="panel tools" role="group" aria-label="Tools">
      for k, tool in tools key k { <ToolButton tool={tool}/> }
    </div>
    <div class="panel switches" role="group" aria-label="World">
      for pace in Pace.all { <PaceButton pace={pace}/> }
      <button class="plain" aria-pressed={controls.has_rivers} on.click={controls.toggle_rivers()}>
        <Icon name={icons.waves}/>"Rivers"
      </button>
      <button
        class="plain"
        aria-pressed={controls.shows_pressure}
        on.click={controls.toggle_pressure()}
      >
        <Icon name={icons.gauge}/>"Pressure"
      </button>
      <button class="plain" aria-pressed={controls.shows_traps} on.click={controls.toggle_traps()}>
        <Icon name={icons.rainbow}/>"Traps"
      </button>
    </div>
  </footer>
}

view ToolButton(tool: Tool) {
  <button class="plain" aria-pressed={controls.tool == tool} on.click={controls.choose_tool(tool)}>
    match tool {
      :pour(rock) => <Heap color={rock.color}/>
      :dig => <Icon name={icons.shovel}/>
      :oil => <Icon name={icons.droplet}/>
      :well => <Derrick/>
      :change => <Beds color={controls.rock.color}/>
    }
    <span>{tool.label()}</span>
  </button>
}

view Heap(color: u32) {
  <svg viewBox="0 0 24 24" aria-hidden="true">
    <path
      d="M1 21C6 19 8 5 12 5S18 19 23 21Z"
      fill="rgb({color >> 16} {(color >> 8) & 255} {color & 255})"
    />
  </svg>
}

// An arched bed of this color, between two others.
view Beds(color: u32) {
  <svg viewBox="0 0 24 24" aria-hidden="true">
    <path
      d="M2 11Q12 3 22 11V18Q12 10 2 18Z"
      fill="rgb({color >> 16} {(color >> 8) & 255} {color & 255})"
    />
    <path
      d="M2 7Q12 -1 22 7M2 22Q12 14 22 22"
      fill="none"
      stroke="currentColor"
      stroke-width="1.8"
    />
  </svg>
}

view Derrick() {
  <svg
    viewBox="0 0 24 24"
    aria-hidden="true"
    fill="none"
    stroke="currentColor"
    stroke-width="1.8"
    stroke-linejoin="round"
  >
    <path d="M3 22H21M6 22L11 2H13L18 22M6 22L16 14H8L14.5 8H9.5"/>
  </svg>
}

view PaceButton(pace: Pace) {
  <button class="plain" aria-pressed={controls.pace == pace} on.click={controls.choose_pace(pace)}>
    match pace {
      :paused => <Icon name={icons.pause}/>
      :steady => <Icon name={icons.play}/>
      :fast => <Icon name={icons.fast_forward}/>
    }
    {pace.label}
  </button>
}
