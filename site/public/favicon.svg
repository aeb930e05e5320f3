<svg xmlns="http://www.w3.org/2000/svg" viewBox="24 18 72 72">
  <path d="M29 52a31 31 0 0 1 62 0v34q-5-8-10.3 0t-10.3 0t-10.4 0t-10.4 0t-10.3 0t-10.3 0z" fill="#86c9ff"/>
  <path d="M48 40a8 8 0 1 0 .1 0zM72 40a8 8 0 1 0 .1 0z" fill="white"/>
  <path d="M48 45a3 3 0 1 0 .1 0zM72 45a3 3 0 1 0 .1 0zM60 60a7 8 0 1 0 .1 0z" fill="#33211c"/>
</svg>
