<!doctype html>
<html lang="en">
<meta charset="utf-8">
<meta name="viewport" content="width=device-width, initial-scale=1">
<title>Reset Sequence Trace Checker</title>
<style>
  body { font: 16px/1.5 system-ui, sans-serif; max-width: 60rem; margin: 2rem auto; padding: 0 1rem }
  label { display: inline-block; margin: 0 1rem 0.5rem 0 }
  fieldset { border: 1px solid #ccc; margin: 0 0 0.5rem }
  table { border-collapse: collapse; width: 100%; margin: 1rem 0 }
  th, td { text-align: left; padding: 0.3rem 0.6rem; border-bottom: 1px solid #ccc }
  #message { min-height: 1.5em; font-weight: bold; white-space: pre-line }
</style>
<script type="module" src="/page.js"></script>

<h1>Reset Sequence Trace Checker</h1>
<p id="message" role="status"></p>

<form id="login">
  <label>Name <input id="name" autocomplete="username" required></label>
  <label>Password <input id="password" type="password" autocomplete="current-password" required></label>
  <button>Log in</button>
</form>

<main id="work" hidden>
  <label>Team <select id="team"></select></label>
  <button id="logout">Log out</button>
  <form id="upload">
    <label>Rule set <select id="rule-set"></select></label>
    <label>Trace <input id="file" type="file" accept=".csv,text/csv,.vcd" required></label>
    <label>Urgent <input id="urgent" type="checkbox" autocomplete="off"></label>
    <fieldset>
      <legend>For a .vcd file</legend>
      <label>Clock <input id="clock" placeholder="clk"></label>
      <label>Scope <input id="scope" placeholder="optional, such as tb.dut"></label>
    </fieldset>
    <button id="send">Upload</button>
  </form>

  <section id="report" hidden>
    <h2 id="report-title"></h2>
    <p id="report-uploaded"></p>
    <p id="report-rule-set"></p>
    <p id="report-sampling"></p>
    <p id="report-note"></p>
    <table>
      <thead><tr><th>Rule</th><th>First violating cycle</th><th id="time-heading">Time</th></tr></thead>
      <tbody id="rules"></tbody>
    </table>
    <button id="sheet">Download violations</button>
  </section>

  <h2>Traces</h2>
  <table>
    <thead><tr><th>Name</th><th>Uploaded</th><th>Verdict</th><th>Priority</th><th></th></tr></thead>
    <tbody id="traces"></tbody>
  </table>
  <button id="newer" hidden>Newer</button>
  <button id="older" hidden>Older</button>
</main>
</html>
