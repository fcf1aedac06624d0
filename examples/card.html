<component name="Card">
  <li><a href={url}><slot/></a></li>
</component>

<component name="Byline">
  <p>By <a href={author.url}>{author.name}</a></p>
</component>

<page name="Front">
  <ul>
    {#each stories as story}<Card><Byline/></Card>{/each}
  </ul>
</page>
