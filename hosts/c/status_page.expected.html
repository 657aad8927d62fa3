<!doctype html>
<meta charset="utf-8">
<title>Second floor</title>
<style>body { font-family: sans-serif } th, td { padding: .3em 1em; text-align: left }</style>
<h1>Second floor</h1>
<table>
<tr><th>Job<th>Name<th>State
<tr><td>1<td><a href="/jobs/1" title="Find Résumé.pdf">Résumé.pdf</a><td><b>Printing</b>
<tr><td>2<td><a href="/jobs/2" title="Find &quot;&gt;&lt;script&gt;alert(1)&lt;/script&gt;">&quot;&gt;&lt;script&gt;alert(1)&lt;/script&gt;</a><td>Waiting
</table>
<p><a href="https://print.example/help">Help</a></p>
