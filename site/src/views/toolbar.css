.toolbar { --gap: 0.25rem }
.course-buttons { display: grid; gap: 0.15rem }
.course-buttons small { margin-block-end: 0.25rem }
.course-buttons :global(button) { justify-content: start; width: 100% }
