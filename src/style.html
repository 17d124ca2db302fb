<style>
  :root {
    color-scheme: light dark;
    --paper: #faf7f0; --ink: #26221c; --faint: #6f675b; --rule: #ddd5c5;
    --fresh: #1f7a4d; --revised: #2f68a8; --cut: #b0432f;
  }
  @media (prefers-color-scheme: dark) {
    :root {
      --paper: #1b1a17; --ink: #ece6da; --faint: #a39b8d; --rule: #3b3831;
      --fresh: #62c796; --revised: #82b2ea; --cut: #ee8e7b;
    }
  }
  body {
    max-width: 50rem; margin: 2rem auto; padding: 0 1rem;
    background: var(--paper); color: var(--ink);
    font: 1rem/1.5 Georgia, "Noto Serif CJK SC", serif;
    font-variant-numeric: lining-nums tabular-nums;
  }
  h1 { margin-bottom: 0; font-weight: normal; }
  h2 { margin: 2.5rem 0 0.5rem; font-size: 1.15rem; }
  header p, small, th { color: var(--faint); font-weight: normal; }
  header p { margin-top: 0; }
  .figures { display: grid; grid-template-columns: repeat(auto-fit, minmax(10rem, 1fr)); gap: 1.25rem; }
  .figures > div { padding-top: 0.5rem; border-top: 3px solid; }
  .figures b { display: block; font-size: 2.2rem; font-weight: normal; line-height: 1.2; }
  .fresh { color: var(--fresh); }
  .revised { color: var(--revised); }
  .cut { color: var(--cut); }
  .runs-out { margin-top: 1.5rem; font-size: 1.15rem; }
  .held { padding: 0.5rem 1rem; border-left: 3px solid var(--cut); }
  progress { display: block; width: 100%; min-width: 5rem; accent-color: var(--fresh); }
  .scrolls { overflow-x: auto; }
  table { width: 100%; border-collapse: collapse; }
  th, td { padding: 0.25rem 0.5rem; border-bottom: 1px solid var(--rule); text-align: right; }
  th:first-child, td:first-child { padding-left: 0; text-align: left; }
  time { white-space: nowrap; }
</style>
