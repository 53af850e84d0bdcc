<style>
  text { font: 12px "Helvetica Neue", Arial, "Liberation Sans", sans-serif; fill: #1d2b36 }
  polyline { fill: none; stroke-linejoin: round }
  .page { fill: #f3f1ec }
  .band { fill: #f3f1ec }
  .card, .frame { fill: #fff; stroke: #d9d5cb; rx: 6px }
  .card.worst { stroke: #1d2b36; stroke-width: 4 }
  .title { font-size: 26px; font-weight: bold }
  .lead { font-size: 16px }
  .heading { font-size: 15px; font-weight: bold }
  .small { font-size: 10.5px }
  .strong { font-weight: bold }
  .quiet { fill: #5f6b75 }
  .middle { text-anchor: middle }
  .end { text-anchor: end }
  .grid { stroke: #1d2b36; stroke-opacity: .08 }
  .zero { stroke: #1d2b36; stroke-opacity: .5 }
  .lightship { fill: #b9bec2 }
  .cargo { fill: #ecc07c }
  .empty { fill: #fff }
  .sea { fill: #cfe3f3 }
  .submerged { fill: #1f6cb0; fill-opacity: .2; pointer-events: none }
  .hull { fill: #b9bec2 }
  .hold { stroke: #b9bec2 }
  .changed { stroke: #7a4a00; stroke-width: 1.5 }
  .cargo.changed { fill: #f0a030 }
  .buoyancy { fill: #2f7fc1; fill-opacity: .1; stroke: #1f6cb0; stroke-width: 2 }
  .forbidden { fill: #fbe7e4 }
  .allowed { fill: #fff }
  .limit { stroke: #c22a1e; stroke-dasharray: 5 3 }
  .shear { fill: #11826f }
  .bending { fill: #6a4bb0 }
  polyline.shear { stroke: #11826f }
  polyline.bending { stroke: #6a4bb0 }
  .curve { fill-opacity: .18; stroke-width: 1.8 }
  .marker { stroke: #fff; stroke-width: 1.5 }
  .gap { stroke: #1d2b36; stroke-dasharray: 2 2 }
  .alarm { fill: #c22a1e }
</style>
