// Draws one patch. Colors are attributes and not styles, so that a drawing can be saved as a file.
import ./designs { Design }
import ./fabrics { Print, muslin }
import ./motifs { motif }
import ./shapes { Shape, Turn, side }

// The prints and the shading that every patch refers to. The page draws this once.
pub view Fabrics() {
  <svg class="fabrics" aria-hidden="true">
    <defs id="fabrics">
      for print in Print.all {
        <pattern
          id="print-{print.name}"
          viewBox="0 0 {side} {side}"
          width="20"
          height="20"
          patternUnits="userSpaceOnUse"
        >
          <Motif print={print}/>
        </pattern>
      }
      <pattern id="weave" width="3" height="3" patternUnits="userSpaceOnUse">
        <path d="M0 0h3v1h-3z" fill="#fff" opacity="0.06"/>
        <path d="M0 0h1v3h-1z" fill="#321" opacity="0.05"/>
      </pattern>
      <radialGradient id="puff" cx="0.46" cy="0.43" r="0.78">
        <stop offset="0" stop-color="#fff" stop-opacity="0.06"/>
        <stop offset="0.55" stop-color="#321" stop-opacity="0"/>
        <stop offset="1" stop-color="#321" stop-opacity="0.22"/>
      </radialGradient>
      <clipPath id="square"><rect width={side} height={side}/></clipPath>
    </defs>
  </svg>
}

// One repeat of a print, which goes over the dye.
view Motif(print: Print) {
  <g fill={muslin} fill-rule="evenodd" opacity="0.85">
    for i, coat in motif(print) key i {
      <path d={outlines(coat.shapes)} opacity={if coat.is_sheer { 0.3 } else { 1.0 }}/>
    }
  </g>
}

pub view PatchArt(design: Design, turn: Turn = :upright) {
  live piecing = design.block.piecing()
  live printed = outlines(@piecing.printed)

  <g clip-path="url(#square)">
    <g
      class="piecing"
      transform="rotate({turn.degrees} {side / 2} {side / 2})"
      stroke-width="0.7"
      stroke-opacity="0.4"
    >
      <rect width={side} height={side} fill={muslin}/>
      <path class="dye" d={@printed} fill={design.dye.color}/>
      <path class="print" d={@printed} fill={design.print.fill} stroke="#321"/>
      <path class="accent" d={outlines(@piecing.plain)} fill={design.accent.color} stroke="#321"/>
    </g>
    <Quilting/>
  </g>
}

// What makes a flat square look like padded cloth.
view Quilting() {
  <rect width={side} height={side} fill="url(#weave)"/>
  <rect width={side} height={side} fill="url(#puff)" stroke="#321" stroke-opacity="0.3"/>
}

fn outlines(pieces: [Shape]) -> Text { pieces.map(piece => piece.outline()).join("") }

// A patch by itself, to go beside some text.
pub view Swatch(design: Design) {
  <svg class="swatch" viewBox="0 0 {side} {side}" role="img" aria-label={design.description()}>
    <PatchArt design={design}/>
  </svg>
}
