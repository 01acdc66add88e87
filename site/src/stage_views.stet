// How a decay class is shown. Its colors are in style.css.
import ../../share/stages { Stage, all_stages, stage_title }

pub table stage_class(stage: Stage) -> Literal {
  1    => "stage-1"
  2    => "stage-2"
  3    => "stage-3"
  4    => "stage-4"
  else => "stage-5"
}

pub view StageChip(stage: Stage) {
  <span class="stage-chip {stage_class(stage)}" data-tip={stage_title(stage)}>"{stage}"</span>
}

// The five classes in a row, as a decoration.
pub view StageParade() {
  <div class="parade">
    for stage in all_stages { <StageDrawing stage={stage}/> }
  </div>
}

// A log in this class, seen from the side.
pub view StageDrawing(stage: Stage) {
  <svg class="drawing" viewBox="0 0 120 64" aria-hidden="true">
    match stage {
      1 => <FreshLog/>
      2 => <LooseningLog/>
      3 => <SofteningLog/>
      4 => <CollapsingLog/>
      else => <Mound/>
    }
    <path class="ground" d="M3 57H117"/>
  </svg>
}

view FreshLog() {
  <path class="branch" d="M44 44l-6 12M88 44l7 12M52 22l8-12M84 22l9-10"/>
  <path class="twig" d="M60 10l8-4M60 10l-1-7M56 16l-7-6M93 12l9-1M93 12l2-8"/>
  <path class="bark" d="M18 21H104a7 12 0 0 1 0 24H18z"/>
  <path class="crack" d="M32 28h22M62 27h30M38 37h26M74 36h26"/>
  <ellipse class="wood" cx="18" cy="33" rx="8" ry="12"/>
  <ellipse class="crack" cx="18" cy="33" rx="3.5" ry="6"/>
}

view LooseningLog() {
  <path class="branch" d="M44 50l-3 6M88 50l3 6M52 28l5-8M84 28l5-6"/>
  <path class="bark" d="M18 27H104a7 12 0 0 1 0 24H18z"/>
  <path class="wood" d="M58 27h22l-3 7 4 5-14 2-10-5zM32 51l3-8 12-2 5 10z"/>
  <path class="crack" d="M32 34h16M86 35h16M66 46h30"/>
  <ellipse class="wood" cx="18" cy="39" rx="8" ry="12"/>
  <path class="crack" d="M18 39l-3-8M18 39l5 5M18 39l-4 6"/>
}

view SofteningLog() {
  <path class="soft" d="M18 33H50l3-4 4 4h20l5 2 20-2 7 6-3 4 5 6-5 8H18z"/>
  <path class="bark" d="M70 57l3-7 13-2 6 9z"/>
  <path class="crack" d="M30 41l14 1 10-2 16 2M78 41l20 1M32 50l16-1 14 2"/>
  <ellipse class="soft" cx="18" cy="45" rx="8" ry="12"/>
  <ellipse class="wood" cx="18" cy="45" rx="3.5" ry="5.5"/>
  <path class="moss" d="M28 34q8-7 17 0q-8 4-17 0z"/>
}

view CollapsingLog() {
  <path class="rotten" d="M9 57l2-11 9-6h24l4 6 4-6 26 1 4 6 5-5 16 2 8 13z"/>
  <path
    class="crack"
    d="M14 50h30M54 49h24M86 51h17M24 43v7M34 50v6M48 47v9M62 44v5M70 49v7M82 48v8M96 51v5"
  />
  <path class="moss" d="M18 41q12-8 25-1q-12 5-25 1zM54 41q11-7 23 0q-11 5-23 0z"/>
}

view Mound() {
  <path class="soil" d="M5 57q14-11 34-9t40 0t36 9z"/>
  <path class="moss" d="M16 51q12-8 28-4t32 0t28 5q-14 1-24-1t-30 1t-34-1z"/>
  <path
    class="seedling"
    d="M66 48V35M66 40q-8 0-8-6q8 0 8 6M66 36q8 0 8-6q-8 0-8 6M32 46l-2-5M35 46l2-6"
  />
}
