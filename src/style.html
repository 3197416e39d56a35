<style>
  :root { color-scheme: light dark; }
  body { font: 1rem/1.5 system-ui, sans-serif; max-width: 48rem; margin: 2rem auto; padding: 0 1rem; }
  h2 { font-size: 1.15rem; margin-top: 2rem; border-bottom: 1px solid #8885; }
  pre { background: #8882; padding: 0.5rem 1rem 0.5rem 3rem; text-indent: -2rem; white-space: pre-wrap; }
  dt { font-weight: bold; margin-top: 0.75rem; }
  dt:target { background: #fc04; }
  .notes { font-size: 0.9rem; opacity: 0.8; }
</style>
