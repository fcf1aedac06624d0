<!-- A front page with three mistakes. -->

<component name="StoryCard">
  <li>
    <a href={url}>
      <h3>{title}</h3>
      <slot/>
    </a>
  </li>
</component>

<component name="Byline">
  <p>By {#if author.url}<a href={author.url}>{author.name}</a>{:else}{author.name}{/if}</p>
</component>

<component name="StoryList">
  <section>
    <slot name="title"/>
    <ul><slot/></ul>
  </section>
</component>

<page name="Front">
  <h1>The Daily Nest</h1>
  <StoryList>
    {#each stories as story}
      <StoryCard {...story}><Byline author={story.author}/></StoryCard>
    {/each}
  </StoryList>
</page>
