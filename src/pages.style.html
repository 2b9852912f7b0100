<style>
  :root { color-scheme: light dark; font: 16px/1.5 system-ui, sans-serif; }
  body { max-width: 56rem; margin: 2rem auto; padding: 0 1rem; }
  form, header { display: flex; flex-wrap: wrap; gap: .5rem 1rem; align-items: baseline; }
  input, button { font: inherit; padding: .2rem .6rem; }
  section { margin: 1rem 0; padding: .75rem 1rem; border: 1px solid #8886; border-radius: .5rem; }
  header { justify-content: space-between; }
  h2 { margin: 0; font-size: 1.2rem; overflow-wrap: anywhere; }
  table { width: 100%; border-collapse: collapse; }
  th, td { padding: .25rem 1rem .25rem 0; border-top: 1px solid #8884; text-align: left; vertical-align: top; }
  td:last-child, code { overflow-wrap: anywhere; }
  .passed, .failed { margin-right: .4rem; padding: .15rem .6rem; border-radius: 1rem; color: white; }
  .passed { background: #1a7f37; }
  .failed { background: #c62828; }
  .stale main { opacity: .5; transition: opacity .2s .3s; }
</style>
