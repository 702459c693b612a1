<style>
  body { margin: 24px 32px; background: #eef0f4; color: #1b2330; font: 14px system-ui, sans-serif }
  h1 { margin: 0; font-size: 22px }
  h2 { margin: 28px 0 10px; font-size: 17px }
  small { padding: 2px 8px; border-radius: 9px; background: #2457d6; color: white; font-size: 12px }
  section { display: flex; flex-wrap: wrap; gap: 20px; align-items: flex-start }
  figure { margin: 0 }
  figcaption { display: flex; flex-direction: column; margin-bottom: 6px }
  .current span { color: #17693a }
  .stale span { color: #9a5200 }
  .stale img, .stale iframe, .stale pre { opacity: .7 }
  img, iframe, pre { display: block; border: 0; border-radius: 10px; box-shadow: 0 1px 4px #0003 }
  img { max-height: 480px }
  iframe, pre { box-sizing: border-box; width: 240px; height: 360px; background: white }
  pre { margin: 0; padding: 12px; overflow: auto; white-space: pre-wrap; overflow-wrap: anywhere }
  .error { background: #fdecec; color: #9c1c1c }
  .empty { color: #667085 }
</style>
