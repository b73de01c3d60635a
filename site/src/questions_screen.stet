// The questions that a guest may be asked.
import ../../src/questions
import ./layout { Shell }

view QuestionsScreen() at "/" in Shell {
  live listed = await Server.questions.list()

  <title>"Questions"</title>
  <h1>"Questions"</h1>
  if @listed.is_empty() { <p class="empty">"There are no questions yet."</p> }
  <ul class="list">
    for question in @listed { <li>{question.wording.prompt}</li> }
  </ul>
}
